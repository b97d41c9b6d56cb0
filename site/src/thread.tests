fn joined(stitch_count: Size, links: [(Int, Int)]) -> Thread {
  var thread = Thread(stitch_count)
  for (from, to) in links { thread.join(Link { from, to }) }
  thread
}

test "a loop that leaves a stitch out is refused, and given in full" {
  var thread = joined(5, [(3, 0), (1, 3), (0, 4)])
  expect thread.join(Link { from: 4, to: 1 }) fails EarlyLoop { stitches: [1, 3, 0, 4] }
  expect thread.links().size == 3
}

test "a stitch can't lead back to itself" {
  var thread = Thread(3)
  expect thread.join(Link { from: 2, to: 2 }) fails EarlyLoop { stitches: [2] }
}

test "the last link closes the loop through every stitch" {
  thread = joined(4, [(2, 1), (3, 0), (0, 2), (1, 3)])
  expect thread.is_complete()
  expect thread.order() == [0, 2, 1, 3]
}

test "cutting a link frees both of its ends" {
  var thread = joined(3, [(0, 1), (1, 2), (2, 0)])
  thread.cut(1)
  expect not thread.is_complete() and not thread.is_reached(2)
  expect thread.onward_from(2) == [2, 0, 1]
  expect thread.leading_to(0) == [2, 0]
}
