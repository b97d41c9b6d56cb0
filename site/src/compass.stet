// Where the arrow keys lead, among holes that aren't in neat rows.
import ./grid { Hole }
import ./layout { Face }

pub table Direction | key: Str     | x: F64 | y: F64 {
  left              | "ArrowLeft"  | -1.0   | 0.0
  right             | "ArrowRight" | 1.0    | 0.0
  up                | "ArrowUp"    | 0.0    | -1.0
  down              | "ArrowDown"  | 0.0    | 1.0
}

// The nearest hole that way. Straying to the side counts double.
pub fn neighbor(holes: [Hole], face: Face, from: Hole, direction: Direction) -> Hole? {
  holes.filter(hole => offset(face, from, hole, direction).0 > 0.0).min_by(hole => {
    (ahead, aside) = offset(face, from, hole, direction)
    ahead + 2.0 * aside
  })
}

// How far one hole is ahead of another, and how far to the side.
fn offset(face: Face, from: Hole, to: Hole, direction: Direction) -> (F64, F64) {
  (x, y) = (face.place(to).x - face.place(from).x, face.place(to).y - face.place(from).y)
  (x * direction.x + y * direction.y, (x * direction.y - y * direction.x).abs())
}
