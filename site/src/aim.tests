import math { tau }
import ./dragons { Dragon }
import ./playing { place_on_back }
import ./samples { box, sewn }
import ./weaver { weave }

// The point that the page works out for a press, which a browser puts at (x, y) of the viewBox.
fn pressed_at(face: Face, x: F64, y: F64) -> Point {
  [left, top, width, height] =
    face.view_box().words().list().filter_map(word => word.to_float()) else panic("no viewBox")
  pixels = 40.0
  event = PointerEvent {
    x: (x - left) * pixels,
    y: (y - top) * pixels,
    width: width * pixels,
    height: height * pixels,
  }

  face.point_under(event) else panic("the press was ignored")
}

test "a press on any hole of any dragon, or a little off it, aims at that hole" {
  dragon = each(Dragon.all)
  (answer, face) = (weave(dragon, 1), Face { size: dragon.size, side: :back })
  for hole in answer.puzzle.holes() {
    (x, y) = place_on_back(dragon, hole)
    for (across, down) in [(0.0, 0.0), (0.4, 0.0), (-0.4, 0.0), (0.0, 0.4), (0.0, -0.4)] {
      point = pressed_at(face, x + across, y + down)
      expect target_at(answer, face, point) == :hole(hole)
      expect hole_near(answer, face, point) == hole
    }
  }
}

test "every hidden stitch of a finished dragon has a place where a tap unpicks it" {
  dragon = each(Dragon.all)
  (answer, face) = (weave(dragon, each(1..=3)), Face { size: dragon.size, side: :back })
  for link in answer.thread.links() {
    hidden = answer.puzzle.hidden(link)
    (from, to) = (place_on_back(dragon, hidden.start), place_on_back(dragon, hidden.end))
    expect [0.3, 0.4, 0.5, 0.6, 0.7].any(part => {
      point = pressed_at(face, from.0 + (to.0 - from.0) * part, from.1 + (to.1 - from.1) * part)
      target_at(answer, face, point) == :thread(link.from)
    })
  }
}

test "a hole wins close by, then a thread, and then a hole that's farther off" {
  // The one hidden stitch runs from C1, which is at (0, 0) on the back, down to C2.
  (sewing, face) = (sewn(box(3), [(0, 2)]), Face { size: 3, side: :back })
  corner = Hole { column: 2, row: 0 }
  expect target_at(sewing, face, Point { x: 0.0, y: 0.4 }) == :hole(corner)
  expect target_at(sewing, face, Point { x: 0.2, y: 0.45 }) == :thread(0)
  expect target_at(sewing, face, Point { x: 0.3, y: 0.45 }) == :hole(corner)
  expect target_at(sewing, face, Point { x: 0.0, y: -0.7 }) == :hole(corner)
  expect target_at(sewing, face, Point { x: 0.0, y: -0.8 }) == :bare_cloth
}

test "a press on the firedrake's A3, while the cloth is still turning, doesn't pick up A4" {
  // Chromium sent this half way through the turn.
  event = PointerEvent { x: 531.5, y: 179.8, width: 564.3, height: 763.4 }
  (sewing, face) = (Sewing(Dragon.firedrake.bare_puzzle()), Face { size: 15, side: :back })
  aimed_at = face.point_under(event).map(point => target_at(sewing, face, point))
  expect aimed_at is none or aimed_at == Target.hole(Hole { column: 0, row: 2 })
}

// How far the eye is from the hoop, in pixels. It's the `perspective` in app.css.
const eye_distance = 2560.0

// Where a point of a tilted cloth is seen. Both are in pixels from the middle.
fn seen_at(x: F64, y: F64, tilt: F64) -> (F64, F64) {
  scale = eye_distance / (eye_distance - x * tilt.sin())
  (x * tilt.cos() * scale, y * scale)
}

test "at any tilt, a press is placed where it's seen or else ignored, and a flat cloth takes it" {
  face = Face { size: each(Dragon.all).size, side: :back }
  half = each(140.0, 350.0, 460.0)
  for degrees in 0..80 {
    tilt = F64(degrees) * tau / 360.0
    (left, _) = seen_at(-half, 0.0, tilt)
    (right, bottom) = seen_at(half, half, tilt)
    for at in 0..face.size * face.size {
      hole = Point { x: F64(at % face.size), y: F64(at / face.size) }
      (middle, pixels) = (F64(face.size - 1) / 2.0, 2.0 * half / face.width())
      (x, y) = seen_at((hole.x - middle) * pixels, (hole.y - middle) * pixels, tilt)
      event = PointerEvent { x: x - left, y: y + bottom, width: right - left, height: 2.0 * bottom }
      match face.point_under(event) {
        some(point) => expect point.distance_to(hole) < 0.1
        none => expect degrees > 0
      }
    }
  }
}
