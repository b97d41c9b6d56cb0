// The back of the cloth, where the puzzle is played.
import ./cloth { Holes }
import ./game
import ./grid { Hole, column_name }
import ./layout { Face }
import ./marks { HoleMark, SquareCount, SquareTint }

pub view Back() {
  live face = Face { size: game.dragon.size, side: :back }

  <svg class="back" viewBox={@face.view_box()} role="group" aria-label="The back of the cloth">
    <Rulers face={@face}/>
    <polygon class="silhouette" points={@face.points(game.dragon.outline())}/>
    for at, clue in game.sewing.puzzle.clues key at { <SquareTint face={@face} clue={clue}/> }
    <Holes face={@face}/>
    <Shadows face={@face}/>
    for at, clue in game.sewing.puzzle.clues key at { <SquareCount face={@face} clue={clue}/> }
    for hole in game.sewing.puzzle.holes() key hole.name() { <HoleMark face={@face} hole={hole}/> }
  </svg>
}

view Rulers(face: Face) {
  <g class="rulers" aria-hidden="true">
    for at in 0..face.size {
      <text x={face.place(Hole { column: at, row: 0 }).x} y="-0.7">{column_name(at)}</text>
      <text x="-0.74" y={at}>"{at + 1}"</text>
    }
  </g>
}

// The visible stitches show faintly through the cloth, each with an arrow for its direction.
view Shadows(face: Face) {
  for at, stitch in game.sewing.puzzle.stitches key at {
    (from, to) = (face.place(stitch.start), face.place(stitch.end))
    length = from.distance_to(to)
    <g class="shadow" transform={from.facing(to)}>
      <line x2={length}/>
      <path d="M{length / 2.0 - 0.06} -0.11l0.13 0.11l-0.13 0.11"/>
    </g>
  }
}
