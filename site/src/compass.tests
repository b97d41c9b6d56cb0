import ./dragons { Dragon }

test "the arrow keys lead from any hole to every other" {
  dragon = each(Dragon.all)
  holes = dragon.bare_puzzle().holes()
  face = Face { size: dragon.size, side: :back }
  var reached: List<Hole> = [each(holes)], at = 0
  while at < reached.size {
    for direction in Direction.all {
      hole = neighbor(holes, face, reached[at], direction) else continue
      if not reached.has(hole) { reached.push(hole) }
    }

    at += 1
  }

  expect reached.size == holes.size
}
