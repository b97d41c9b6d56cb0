expect Dragon.all.map(dragon => dragon.stitches().size) == [17, 27, 27, 32, 44]

// The player picks a stitch by its hole, which only works if that's never in doubt.
test "no hole starts two stitches, or ends two" {
  stitches = each(Dragon.all).stitches()
  expect Set.of(stitches.map(stitch => stitch.start)).size == stitches.size
  expect Set.of(stitches.map(stitch => stitch.end)).size == stitches.size
}

test "every stitch has a length, and is on its cloth" {
  dragon = each(Dragon.all)
  for stitch in dragon.stitches() {
    expect stitch.length() > 0
    for hole in [stitch.start, stitch.end] {
      expect 0 <= hole.column < dragon.size and 0 <= hole.row < dragon.size
    }
  }
}
