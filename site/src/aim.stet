// What a point on the back of the cloth is aiming at.
import ./grid { Hole }
import ./layout { Face, Point }
import ./sewing { Sewing }

// A hole wins outright this close, and from farther off only if no thread is there.
const on_hole = 0.42
const near_hole = 0.75
const on_thread = 0.25

pub type Target = hole(Hole) | thread(from: Int) | bare_cloth

pub fn target_at(sewing: Sewing, face: Face, point: Point) -> Target {
  if hole_within(on_hole, sewing, face, point) is some(hole) { return :hole(hole) }
  if thread_at(sewing, face, point) is some(from) { return :thread(from) }
  if hole_near(sewing, face, point) is some(hole) { return :hole(hole) }
  :bare_cloth
}

pub fn hole_near(sewing: Sewing, face: Face, point: Point) -> Hole? {
  hole_within(near_hole, sewing, face, point)
}

fn hole_within(radius: F64, sewing: Sewing, face: Face, point: Point) -> Hole? {
  nearest = try sewing.puzzle.holes().min_by(hole => face.place(hole).distance_to(point))
  if face.place(nearest).distance_to(point) <= radius { nearest } else { none }
}

fn thread_at(sewing: Sewing, face: Face, point: Point) -> Int? {
  gaps = sewing.thread.links().map(link => {
    hidden = sewing.puzzle.hidden(link)
    (link.from, point.distance_to_line(face.place(hidden.start), face.place(hidden.end)))
  })

  (from, gap) = try gaps.min_by(it => it.1)
  if gap <= on_thread { from } else { none }
}
