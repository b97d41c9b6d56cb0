// The hidden stitches, and the one that's on the needle.
import ./aim
import ./cloth { Gold, Needle }
import ./game
import ./layout { Point }
import ./needle
import ./pointer

const thickness = 0.15

pub view HiddenStitches() {
  for link in game.sewing.thread.links() key "{link.from} {link.to}" {
    hidden = game.sewing.puzzle.hidden(link)
    (from, to) = (game.back.place(hidden.start), game.back.place(hidden.end))
    <g class="sewn" class.lifted={needle.held == link.from}>
      <Gold from={from} to={to} thickness={thickness}/>
      <Arrowhead from={from} to={to}/>
    </g>
  }
}

// It stops short of the hole, to stay clear of any bead there.
view Arrowhead(from: Point, to: Point) {
  <path class="arrowhead" transform={to.facing(from)} d="M0.28 0l0.36 -0.18l-0.08 0.18l0.08 0.18z"/>
}

pub view ThreadOnNeedle() {
  held = needle.held else return
  pointed = pointer.position else return
  from = game.back.place(game.sewing.puzzle.stitches[held].end)
  to = aim.hole_near(game.sewing, game.back, pointed).map(hole => game.back.place(hole))
    else pointed

  if to == from { return }

  <g class="trailing">
    <Gold from={from} to={to} thickness={thickness}/>
    <Needle tip={to}/>
  </g>
}
