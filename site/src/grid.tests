type Coordinate = Int where 0 <= it <= 6

fn stitch(from_column: Int, from_row: Int, to_column: Int, to_row: Int) -> Stitch {
  Stitch {
    start: Hole { column: from_column, row: from_row },
    end: Hole { column: to_column, row: to_row },
  }
}

fn crossed_corners(thread: Stitch) -> List<Text> {
  var names = List<Text>()
  for row in 0..6 {
    for column in 0..6 {
      corner = Hole { column, row }
      if thread.crosses(Square { corner }) { names.push(corner.name()) }
    }
  }

  names
}

expect stitch(3, 1, 1, 2).length() == 3
expect Hole { column: 2, row: 11 }.name() == "C12"

test "a thread crosses only the squares whose insides it passes through" {
  expect crossed_corners(stitch(0, 1, 3, 1)).is_empty()
  expect crossed_corners(stitch(2, 4, 2, 0)).is_empty()
  expect crossed_corners(stitch(0, 0, 2, 2)) == ["A1", "B2"]
  expect crossed_corners(stitch(2, 0, 0, 1)) == ["A1", "B1"]
  expect crossed_corners(stitch(0, 0, 3, 2)) == ["A1", "B1", "B2", "C2"]
}

test "crossing agrees with walking along the thread in tiny steps" (
  from: (Coordinate, Coordinate),
  to: (Coordinate, Coordinate),
) {
  parts = 240
  var walked = Set<Text>()
  for part in 0..=parts {
    x = from.0 * (parts - part) + to.0 * part
    y = from.1 * (parts - part) + to.1 * part
    if x % parts != 0 and y % parts != 0 {
      walked.add(Hole { column: x / parts, row: y / parts }.name())
    }
  }

  crossed = crossed_corners(stitch(from.0, from.1, to.0, to.1))
  expect crossed.size == walked.size and crossed.all(name => walked.has(name))
}

test "a thread passes over the holes on its line, but not its own ends" {
  thread = stitch(0, 0, 4, 2)
  expect thread.passes_over(Hole { column: 2, row: 1 })
  expect not thread.passes_over(Hole { column: 1, row: 1 })
  expect not thread.passes_over(Hole { column: 4, row: 2 })
  expect not thread.passes_over(Hole { column: 6, row: 3 })
}
