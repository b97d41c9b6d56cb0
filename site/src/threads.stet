// The hidden stitches, and the one that the needle or the chalk is drawing.
import ./aim
import ./cloth { Gold, Needle }
import ./game
import ./grid { Hole, Stitch }
import ./layout { Point }
import ./needle
import ./pointer

const thickness = 0.15

pub view HiddenStitches() {
  for link in game.sewing.thread.links() key "{link.from} {link.to}" {
    hidden = game.sewing.puzzle.hidden(link)
    (from, to) = (game.back.place(hidden.start), game.back.place(hidden.end))
    <g class="sewn" class.lifted={needle.held == link.from}>
      <Gold from={from} to={to} thickness={thickness}/>
      <Arrowhead from={from} to={to}/>
    </g>
  }
}

// It stops short of the hole, to stay clear of any bead there.
view Arrowhead(from: Point, to: Point) {
  <path class="arrowhead" transform={to.facing(from)} d="M0.28 0l0.36 -0.18l-0.08 0.18l0.08 0.18z"/>
}

pub view ThreadOnNeedle() {
  held = needle.held else return
  pointed = pointer.position else return
  start = game.sewing.puzzle.stitches[held].end
  target = aim.hole_near(game.sewing, game.back, pointed)

  if target == start { return }

  tip = target.map(hole => game.back.place(hole)) else pointed

  <g class="trailing">
    if needle.tool == :chalk {
      <ChalkStroke from={game.back.place(start)} tip={tip}/>
    } else {
      <Gold from={game.back.place(start)} to={tip} thickness={thickness}/>
      <Needle tip={tip}/>
    }
    if target is some(end) { <StepCount stitch={Stitch { start, end }}/> }
  </g>
}

view ChalkStroke(from: Point, tip: Point) {
  <g class="chalk-stroke">
    <line x1={from.x} y1={from.y} x2={tip.x} y2={tip.y}/>
    <path transform="translate({tip.x} {tip.y}) rotate(-55)" d="M0 0l0.2 -0.13h0.8v0.26h-0.8z"/>
  </g>
}

// Shows how a length is counted: across, and then up or down.
view StepCount(stitch: Stitch) {
  turn = Hole { column: stitch.end.column, row: stitch.start.row }
  end = game.back.place(stitch.end)
  beyond = if stitch.end.row > stitch.start.row { 0.66 } else { -0.66 }

  <g class="steps" class.too-far={stitch.length() > game.sewing.puzzle.reach}>
    <polyline points={game.back.points([stitch.start, turn, stitch.end])}/>
    <text x={end.x} y={end.y + beyond}>{stitch.length().with_noun("step", "steps")}</text>
  </g>
}
