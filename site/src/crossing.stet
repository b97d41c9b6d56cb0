// What it means for a thread to pass through a square, and the lemmas that grid.stet needs to show
// that its quick test agrees. Nothing here runs.
import ./grid { Square, Stitch }

// A point of a thread, `part / whole` of the way along it.
pub spec data Spot { part: Int, whole: Int }

pub spec fn is_inside(stitch: Stitch, spot: Spot, square: Square) -> Bool {
  0 <= spot.part <= spot.whole
    and is_in_band(stitch.start.column, stitch.end.column, spot, square.corner.column)
    and is_in_band(stitch.start.row, stitch.end.row, spot, square.corner.row)
}

// Whether a spot on the way from one column to another is strictly between `line` and the next.
// It does for rows too.
spec fn is_in_band(from: Int, to: Int, spot: Spot, line: Int) -> Bool {
  line * spot.whole < from * spot.whole + (to - from) * spot.part < (line + 1) * spot.whole
}

// How many bands a thread goes through before it gets to this one.
spec fn bands_before(from: Int, to: Int, line: Int) -> Int {
  if from < to { line - from } else { from - line - 1 }
}

// If a thread comes into a square's column before it leaves its row, and the other way round, then
// just after that it's inside the square.
pub proof fn overlap_is_inside(stitch: Stitch, square: Square) {
  spec across = (stitch.end.column - stitch.start.column).abs()
  spec down = (stitch.end.row - stitch.start.row).abs()
  spec columns = bands_before(stitch.start.column, stitch.end.column, square.corner.column)
  spec rows = bands_before(stitch.start.row, stitch.end.row, square.corner.row)

  require 0 <= columns < across and 0 <= rows < down
  require columns * down < (rows + 1) * across and rows * across < (columns + 1) * down

  claim any spot: Spot { is_inside(stitch, spot, square) }

  spec spot = Spot { part: 2 * max(columns * down, rows * across) + 1, whole: 2 * across * down }
  lands_in_band(stitch.start.column, stitch.end.column, square.corner.column, down, spot)
  lands_in_band(stitch.start.row, stitch.end.row, square.corner.row, across, spot)

  // So this is the spot that the claim asks for.
  prove is_inside(stitch, spot, square)
}

proof fn lands_in_band(from: Int, to: Int, line: Int, scale: Int, spot: Spot) {
  spec length = (to - from).abs()
  spec bands = bands_before(from, to, line)

  require 0 <= bands < length and scale > 0 and spot.whole == 2 * length * scale
  require 2 * bands * scale < spot.part < 2 * (bands + 1) * scale

  claim 0 <= spot.part <= spot.whole and is_in_band(from, to, spot, line)
}
