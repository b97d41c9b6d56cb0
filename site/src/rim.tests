import ./deduction { links_in_reach }
import ./dragons { Dragon }
import ./layout { Face }
import ./sewing { Sewing }

const origin = Point { x: 0.0, y: 0.0 }

test "a mark that has room points straight at its ring" {
  places =
    mark_places(Point { x: 1.0, y: 1.0 }, [Point { x: 4.0, y: 5.0 }, Point { x: 1.0, y: 0.0 }])
  expect places[0].distance_to(Point { x: 0.0, y: -0.375 }) < 0.001
  expect places[1].distance_to(Point { x: 0.225, y: 0.3 }) < 0.001
}

test "two rings in one line get a mark on each side of it" {
  way = each(1.0, -1.0)
  places = mark_places(origin, [Point { x: way, y: 0.0 }, Point { x: 3.0 * way, y: 0.0 }])
  expect places.all(place => place.x * way > 0.35) and (places[0].y + places[1].y).abs() < 0.001
  expect places[0].distance_to(places[1]) > 0.19
}

test "with every stitch crossed out, each ring has a mark its way, and no mark hides another" {
  dragon = each(Dragon.all)
  (puzzle, face) = (dragon.bare_puzzle(), Face { size: dragon.size, side: :back })
  links = links_in_reach(Sewing(puzzle))
  for from, stitch in puzzle.stitches {
    bead = face.place(stitch.end)
    rings = links.filter(it => it.from == from).map(it => face.place(puzzle.hidden(it).end))
    marks = mark_places(bead, rings).map(it => Point { x: bead.x + it.x, y: bead.y + it.y })
    expect marks.size == rings.size
    for mark in marks {
      expect marks.count(other => other.distance_to(mark) < 0.15) == 1
    }

    for ring in rings {
      aimed = bead.part_way_to(ring, rim_radius / bead.distance_to(ring))
      expect marks.any(mark => mark.distance_to(aimed) < mark_radius)
    }
  }
}
