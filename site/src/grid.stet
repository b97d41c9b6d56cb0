// The cloth's holes and squares, and how a straight thread lies over them.
import ./crossing { Spot, is_inside }

// Columns are known by their letters, so a cloth has at most 26 holes each way.
type Line = Int where 0 <= it < 26

// Columns count from the left as the front is seen, and rows from the top.
pub data Hole { column: Line, row: Line }

// A square of cloth between four holes, known by its top left one.
pub data Square { corner: Hole }

// A straight piece of thread, which runs from `start` to `end`.
pub data Stitch { start: Hole, end: Hole }

// Embroiderers count holes, so a length is the steps across plus the steps up or down.
pub fn Stitch.length(self) -> Int {
  spec across = max(@start.column, @end.column) - min(@start.column, @end.column)
  spec down = max(@start.row, @end.row) - min(@start.row, @end.row)
  claim result == across + down

  // So a stitch that's within reach by this count is within it by a ruler too.
  claim result >= 0 and across * across + down * down <= result * result
  claim (result == 0) == (@start == @end)

  (@end.column - @start.column).abs() + (@end.row - @start.row).abs()
}

// Whether the thread passes through the inside of the square. Running along one of its edges, or
// touching a corner, doesn't count.
pub fn Stitch.crosses(self, square: Square) -> Bool {
  claim result == any spot: Spot { is_inside(self, spot, square) }

  Hole { column, row } = square.corner
  spans_column = min(@start.column, @end.column) <= column < max(@start.column, @end.column)
  spans_row = min(@start.row, @end.row) <= row < max(@start.row, @end.row)
  if not (spans_column and spans_row) { return false }

  // The thread's line cuts the square if it has a corner on each side of it.
  sides = [
    @side_of(column, row),
    @side_of(column + 1, row),
    @side_of(column, row + 1),
    @side_of(column + 1, row + 1),
  ]
  is_cut = sides.any(side => side < 0) and sides.any(side => side > 0)
  prove if is_cut {
    any spot: Spot { is_inside(self, spot, square) }
  } by {
    crossing.overlap_is_inside(self, square)
  }

  is_cut
}

// Whether the thread runs right over a hole that lies between its two ends.
pub fn Stitch.passes_over(self, hole: Hole) -> Bool {
  before = Stitch { start: @start, end: hole }.length()
  after = Stitch { start: hole, end: @end }.length()
  before > 0 and after > 0 and before + after == @length() and @side_of(hole.column, hole.row) == 0
}

// This is negative on one side of the thread's line, positive on the other, and 0 on it.
fn Stitch.side_of(self, column: Int, row: Int) -> Int {
  (across, down) = (@end.column - @start.column, @end.row - @start.row)
  across * (row - @start.row) - down * (column - @start.column)
}

// Columns are lettered and rows are numbered, so the top left hole is A1.
pub fn Hole.name(self) -> Text { "{column_name(@column)}{@row + 1}" }

pub fn column_name(column: Int) -> Text { "{Char(u8(65 + column))}" }
