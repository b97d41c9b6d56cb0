// Where a bead's chalk marks go. They sit on its rim, which is the one band of cloth that's clear
// of both its own number and those of the squares round it.
import math { tau }
import ./layout { Point }

const rim_radius = 0.375
pub const mark_radius = 0.115

// The angle between two marks that just overlap.
const least_gap = tau / 12.0

// A place toward each ring, measured from the bead. Marks that would hide each other, as when two
// rings lie in one line, are eased apart.
pub fn mark_places(bead: Point, rings: [Point]) -> List<Point> {
  var angles = rings.map(ring => (ring.y - bead.y).atan2(ring.x - bead.x))
  angles.sort_with((a, b) => a < b)
  for _ in 0..4 * angles.size {
    for at in 0..angles.size {
      next = (at + 1) % angles.size
      gap = angles[next] - angles[at] + (if next == 0 { tau } else { 0.0 })
      push = max(least_gap - gap, 0.0) / 2.0
      angles[at] -= push
      angles[next] += push
    }
  }

  angles.map(angle => Point { x: rim_radius * angle.cos(), y: rim_radius * angle.sin() })
}
