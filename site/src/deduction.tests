import ./grid { Hole }
import ./samples { box, sewn }

const left_square = Square { corner: Hole { column: 0, row: 0 } }

fn forced(sewing: Sewing, reason: Reason) -> List<(Int, Int)> {
  deductions(sewing).filter(it => it.reason == reason).map(it => (it.link.from, it.link.to))
}

test "nothing is forced while every end has a choice" {
  expect deductions(Sewing(box(3))).is_empty()
}

test "a length clue can leave an end only one way out" {
  sewing = Sewing(box(3, clues: [:length(0, 3)]))
  expect obstacle(sewing, Link { from: 0, to: 2 }) == :wrong_length(1, 3)
  expect forced(sewing, :only_way_out) == [(0, 3)]
}

test "it can leave a start only one way in, too" {
  expect forced(Sewing(box(3, clues: [:length(0, 3)])), :only_way_in) == [(3, 2)]
}

test "a square that has its threads lets no more across" {
  sewing = sewn(box(3, clues: [:crossings(left_square, 1)]), [(0, 3)])
  expect obstacle(sewing, Link { from: 3, to: 2 }) == :full_square(left_square)
  expect obstacle(sewing, Link { from: 3, to: 1 }) is none
}

test "a square can need every thread that could cross it" {
  sewing = Sewing(box(3, clues: [:crossings(left_square, 4)]))
  expect forced(sewing, :square_needs_it(left_square)) == [(0, 3), (1, 0), (2, 1), (3, 2)]
  expect deductions(Sewing(box(3, clues: [:crossings(left_square, 3)]))).is_empty()
}

test "a link that would close a loop early is ruled out" {
  sewing = sewn(box(3), [(0, 2)])
  expect obstacle(sewing, Link { from: 2, to: 0 }) == :early_loop([0, 2])
  expect forced(sewing, :only_way_out).has((2, 1))
}

test "deducing stops after the rounds that it's allowed" {
  sewing = Sewing(box(3, clues: [:length(0, 3)]))
  expect deduce(sewing, 1).thread.links().size == 2
  expect deduce(sewing, 9).is_solved()
}
