// The back of the cloth, where the puzzle is played.
import ./cloth { Holes }
import ./game
import ./grid { Hole, column_name }
import ./guides { EarlyLoop, HintCircle, HintMark, Mistake, Reach, Strand }
import ./marks { HoleMark, SquareCount, SquareTint }
import ./needle
import ./pointer
import ./threads { HiddenStitches, ThreadOnNeedle }

pub view Back() {
  <svg
    class="back"
    viewBox={game.back.view_box()}
    role="group"
    aria-label="The back of the cloth"
    on.pointerdown={pointer.down(event)}
    on.pointermove={pointer.move(event)}
    on.pointerup={pointer.up(event)}
    on.pointerleave={pointer.leave()}
    on.pointercancel={pointer.cancel()}
  >
    <ToolInHand/>
    <polygon class="silhouette" points={game.back.points(game.dragon.outline())}/>
    <HintCircle/>
    for at, clue in game.sewing.puzzle.clues key at { <SquareTint clue={clue}/> }
    <Holes face={game.back}/>
    <Reach/>
    <Strand/>
    <Mistake/>
    <Shadows/>
    <HiddenStitches/>
    <HintMark/>
    <Rulers/>
    for at, clue in game.sewing.puzzle.clues key at { <SquareCount clue={clue}/> }
    <EarlyLoop/>
    <ThreadOnNeedle/>
    for hole in game.sewing.puzzle.holes() key hole.name() { <HoleMark hole={hole}/> }
  </svg>
}

view Rulers() {
  <g class="rulers" font-size={0.12 + game.back.width() / 70.0} aria-hidden="true">
    for at in 0..game.back.size {
      <text x={game.back.place(Hole { column: at, row: 0 }).x} y="-0.7">{column_name(at)}</text>
      <text x="-0.74" y={at}>"{at + 1}"</text>
    }
  </g>
}

// On a phone, the Chalk button may be off the screen.
view ToolInHand() {
  last = F64(game.back.size - 1)

  <text
    class="in-hand tool-{needle.tool.name}"
    x={last / 2.0}
    y={last + 0.78}
    font-size={0.16 + game.back.width() / 50.0}
    aria-live="polite"
  >
    if needle.tool == :chalk { "Chalk in hand" } else { "Needle in hand" }
  </text>
}

// The visible stitches show faintly through the cloth, each with an arrow for its direction.
view Shadows() {
  for at, stitch in game.sewing.puzzle.stitches key at {
    (from, to) = (game.back.place(stitch.start), game.back.place(stitch.end))
    length = from.distance_to(to)
    <g class="shadow" transform={from.facing(to)}>
      <line x2={length}/>
      <path d="M{length / 2.0 - 0.06} -0.11l0.13 0.11l-0.13 0.11"/>
    </g>
  }
}
