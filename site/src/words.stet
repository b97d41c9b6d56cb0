// What the page says about the cloth.
import ./grid { Hole, Square }
import ./sewing { Sewing }

pub fn hole_label(sewing: Sewing, hole: Hole) -> Text {
  var parts: List<Text> = [hole.name()]
  if sewing.puzzle.stitch_ending_at(hole) is some(stitch) {
    parts.push(match sewing.thread.next[stitch] {
      some(to) => "sewn to {sewing.puzzle.stitches[to].start.name()}"
      none => "bead"
    })

    if sewing.puzzle.given_length(stitch) is some(steps) { parts.push("length {steps}") }
  }

  if sewing.has_free_start(hole) { parts.push("ring") }
  if sewing.puzzle.stitch_starting_at(hole) is some(stitch) {
    parts.push("front stitch to {sewing.puzzle.stitches[stitch].end.name()}")
  }

  parts.join(", ")
}

pub fn square_label(sewing: Sewing, square: Square, count: Int) -> Text {
  "Square {square_name(square)}, crossed by {sewing.puzzle.crossings(sewing.thread, square)} of {count}"
}

// A square is named by two opposite corners.
fn square_name(square: Square) -> Text {
  opposite = Hole { column: square.corner.column + 1, row: square.corner.row + 1 }
  "{square.corner.name()}–{opposite.name()}"
}
