// Where things are drawn. One unit of a drawing is the gap between two holes.
import math { tau }
import ./grid { Hole, Square }

// The bare cloth round the outermost holes.
const margin = 1.1

pub data Point { x: F64, y: F64 }

pub type Side = front | back

// One side of a cloth that has `size` holes each way.
pub data Face { size: Int, side: Side }

pub fn Face.width(self) -> F64 { F64(@size - 1) + 2.0 * margin }

pub fn Face.view_box(self) -> Text { "{-margin} {-margin} {@width()} {@width()}" }

// The cloth turns over like a page, so the back is the front's mirror image.
pub fn Face.place(self, hole: Hole) -> Point {
  column = if @side == :back { @size - 1 - hole.column } else { hole.column }
  Point { x: F64(column), y: F64(hole.row) }
}

// Points for an SVG polygon or polyline.
pub fn Face.points(self, holes: [Hole]) -> Text {
  holes.map(hole => "{@place(hole).x},{@place(hole).y}").join(" ")
}

// The point of the drawing that's under a pointer. An event is measured against the box round the
// drawing, so it can't be placed while the hoop is turning, when that box isn't square.
pub fn Face.point_under(self, event: PointerEvent) -> Point? {
  if (event.width - event.height).abs() >= 0.005 * event.height { return none }
  (across, down) = (event.x / event.width, event.y / event.height)
  Point { x: across * @width() - margin, y: down * @width() - margin }
}

pub fn Face.middle_of(self, square: Square) -> Point {
  corner = @place(square.corner)
  Point { x: corner.x + (if @side == :back { -0.5 } else { 0.5 }), y: corner.y + 0.5 }
}

pub fn Point.distance_to(self, other: Point) -> F64 { (other.x - @x).hypot(other.y - @y) }

pub fn Point.part_way_to(self, other: Point, fraction: F64) -> Point {
  Point { x: @x + (other.x - @x) * fraction, y: @y + (other.y - @y) * fraction }
}

// The distance to the nearest point of the line between two others, which have to differ.
pub fn Point.distance_to_line(self, from: Point, to: Point) -> F64 {
  (across, down) = (to.x - from.x, to.y - from.y)
  fraction = ((@x - from.x) * across + (@y - from.y) * down) / (across * across + down * down)
  @distance_to(from.part_way_to(to, fraction.clamp(0.0, 1.0)))
}

// An SVG transform that puts the origin at this point, with the x axis toward the other.
pub fn Point.facing(self, other: Point) -> Text {
  degrees = (other.y - @y).atan2(other.x - @x) * 360.0 / tau
  "translate({@x} {@y}) rotate({degrees.to_fixed(2)})"
}
