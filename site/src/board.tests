import ./samples { box, sewn }

// On the box, these go from C1 to C2, which is 1 step, and from C1 to A2, which is 3.
const short = Link { from: 0, to: 2 }
const long = Link { from: 0, to: 3 }

test "chalk crosses a stitch out, and then rubs the cross out" {
  var board = Board(Sewing(box(3)))
  expect board.chalk(short) is none
  expect board.crosses == [short] and not board.is_empty()
  expect board.sew(short) fails Refusal.crossed_out
  expect board.chalk(short) is none
  expect board.is_empty()
  board.sew(short)
  expect board.sewing.thread.links() == [short]
}

test "chalk refuses a stitch that's sewn or out of reach" {
  var board = Board(sewn(box(2), [(0, 2)]))
  expect board.chalk(short) fails Refusal.sewn
  expect board.chalk(long) fails Refusal.too_far(3)
  expect board.chalk(Link { from: 0, to: 1 }) fails Refusal.same_hole
}

test "chalk takes a stitch that the needle wouldn't, and the needle's old reason comes first" {
  (taken, looping) = (Link { from: 3, to: 2 }, Link { from: 2, to: 0 })
  var board = Board(sewn(box(3), [(0, 2)]))
  expect board.chalk(taken) is none
  expect board.chalk(looping) == LastRing.sewn(Link { from: 2, to: 1 })
  board.unpick(2)
  expect board.sew(taken) fails Refusal.taken
  expect board.sew(looping) fails Refusal.early_loop([0, 2])
}

test "a bead keeps its crosses while it's sewn, and its stitch can't be moved to one" {
  var board = Board.restored(box(3), [], [long])
  board.sew(short)
  expect board.sew(long) fails Refusal.crossed_out
  expect board.sewing.thread.links() == [short]
  board.unpick(0)
  expect board.crossed_rings(0).map(hole => hole.name()) == ["A2"]
}

test "a save that has a stitch both sewn and crossed out keeps the stitch" {
  board = Board.restored(box(3), [short], [short, long, long, Link { from: 9, to: -1 }])
  expect board.sewing.thread.links() == [short] and board.crosses == [long]
}

test "any lists at all can be restored" (links: List<Link>, crosses: List<Link>) {
  board = Board.restored(box(3), links, links + crosses)
  expect board.sewing == Sewing.restored(box(3), links)
  expect not board.crosses.any(link => board.sewing.thread.has(link))
}

// This goes from C1 back to A1, where its own visible stitch starts.
const to_own_start = Link { from: 0, to: 0 }

test "a cross that leaves its bead one open ring sews it, and the bead keeps its crosses" {
  var board = Board(Sewing(box(3)))
  expect board.chalk(to_own_start) is none
  expect board.chalk(short) == LastRing.sewn(long)
  expect board.sewing.thread.links() == [long] and board.crosses == [to_own_start, short]
}

test "a last ring that would close a loop early isn't sewn, and the cross stays" {
  var board = Board.restored(box(3), [], [long])
  expect board.chalk(short) == LastRing.early_loop(to_own_start, [0])
  expect board.sewing.thread.links().is_empty() and board.crosses == [long, short]
}

test "a ring that's taken isn't open, so a cross to it sews nothing" {
  var board = Board.restored(box(3), [Link { from: 3, to: 2 }], [to_own_start])
  expect board.chalk(short) is none and board.sewing.thread.links().size == 1
}

test "a sewn bead has no open rings, so chalk never moves its stitch" {
  var board = Board(sewn(box(3), [(0, 2)]))
  expect board.chalk(to_own_start) is none and board.sewing.thread.links() == [short]
}
