// The five dragons. Points are written "column,row", as SVG writes them.
import ./grid { Hole, Stitch }
import ./puzzle { Puzzle }

// `size` is the holes along each side of the cloth. `rounds` sets how hard its puzzles are: they
// can be solved in that many rounds of deduction, so fewer rounds take more clues.
pub table Dragon | title: Str    | size: Int | reach: Int | rounds: Int {
  hatchling      | "Hatchling"   | 9         | 4          | 3
  serpent        | "Sea Serpent" | 12        | 4          | 5
  elder          | "Elder"       | 13        | 5          | 7
  wyvern         | "Wyvern"      | 14        | 5          | 9
  firedrake      | "Firedrake"   | 15        | 5          | 12
}

// Each line of gold is a run of visible stitches. The first line is the dragon's outline.
pub fn Dragon.lines(self) -> List<Text> {
  match self {
    :hatchling => ["0,2 2,1 5,0 4,2 4,4 5,2 8,1 7,3 8,4 5,5 6,6 8,6 6,8 3,8 1,6 2,3 0,3 0,2"]
    :serpent => [
      "0,2 2,1 5,0 4,2 5,4 4,7 6,4 8,4 9,7 10,5 9,3 11,1 11,5 10,9 8,9 7,7 5,10 2,10 1,7 3,4 "
        + "1,5 2,3 0,3 0,2",
      "0,10 1,11 4,11",
      "6,11 8,10 10,11",
    ]
    :elder => [
      "0,4 1,3 2,4 5,3 7,1 10,0 8,3 12,2 10,5 12,6 10,7 12,9 11,12 7,12 7,9 5,8 2,9 1,8 5,6 "
        + "2,6 1,7 0,4",
      "5,4 7,3",
      "8,5 8,7 7,8",
      "8,11 10,9",
      "9,11 11,10",
      "9,4 11,3",
    ]
    :wyvern => [
      "0,6 2,4 5,3 4,5 5,8 6,5 5,2 8,0 12,1 10,3 12,5 9,5 10,7 8,9 10,11 12,10 11,9 13,7 13,11 "
        + "10,13 7,11 7,13 4,13 5,11 3,10 2,7 0,7 0,6",
      "6,2 9,2",
      "7,3 9,4",
      "7,5 8,7",
      "5,10 6,9 7,10",
    ]
    :firedrake => [
      "0,2 2,2 3,1 7,0 5,2 6,4 5,6 6,8 8,5 7,2 10,0 14,0 12,2 14,5 11,5 12,8 10,7 9,9 11,11 "
        + "13,11 12,10 14,7 14,11 12,13 9,12 9,14 6,14 7,13 6,11 4,11 3,13 0,13 2,12 3,10 2,8 "
        + "4,4 1,5 2,4 0,3 0,2",
      "8,2 11,1",
      "9,3 12,4",
      "9,4 10,6",
      "3,8 5,8",
      "4,10 6,9",
    ]
  }
}

pub fn Dragon.stitches(self) -> List<Stitch> { @lines().flat_map(line => stitches_along(line)) }

pub fn Dragon.outline(self) -> List<Hole> {
  stitches_along(@lines()[0]).map(stitch => stitch.start)
}

// The front of the dragon, with no clues yet.
pub fn Dragon.bare_puzzle(self) -> Puzzle { Puzzle { stitches: @stitches(), reach: @reach } }

fn stitches_along(line: Str) -> List<Stitch> {
  holes = line.words().list().map(point => parse_hole(point) else panic("{point} isn't a hole"))
  List.filled_by(holes.size - 1, at => Stitch { start: holes[at], end: holes[at + 1] })
}

fn parse_hole(point: Str) -> Hole? {
  (column, some(row)) = point.cut(',') else return none
  Hole { column: try column.to_int(), row: try row.to_int() }
}
