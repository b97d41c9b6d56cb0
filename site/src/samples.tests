// A small puzzle for tests to share.
import ./grid { Hole, Stitch }
import ./puzzle { Clue, Puzzle }
import ./sewing { Sewing }
import ./thread { Link }

// Four stitches go clockwise round a box that's two squares wide and one tall:
//
//     A1 --0--> C1
//     ^          |
//     3          1
//     |          v
//     A2 <--2-- C2
pub fn box(reach: Int, clues: List<Clue> = []) -> Puzzle {
  corners = [(0, 0), (2, 0), (2, 1), (0, 1)].map(((column, row)) => Hole { column, row })
  stitches = List.filled_by(4, at => Stitch { start: corners[at], end: corners[(at + 1) % 4] })
  Puzzle { stitches, reach, clues }
}

pub fn sewn(puzzle: Puzzle, links: [(Int, Int)]) -> Sewing {
  var sewing = Sewing(puzzle)
  for (from, to) in links { sewing.sew(Link { from, to }) }
  sewing
}
