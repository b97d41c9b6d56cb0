// Chalk marks on the back, which come and go: the needle's reach, its strand, and an early loop.
import ./game
import ./grid { Stitch }
import ./needle
import ./thread { Link }

// Steps are counted across and then down, so the holes at any one distance make a diamond.
pub view Reach() {
  held = needle.held else return
  puzzle = game.sewing.puzzle
  given = puzzle.given_length(held)
  steps = given else puzzle.reach
  middle = game.back.place(puzzle.stitches[held].end)

  <polygon
    class="diamond"
    class.exact={given is not none}
    transform="translate({middle.x} {middle.y})"
    points="0,{-steps} {steps},0 0,{steps} {-steps},0"
  />
}

// All the thread that leads up to the needle. Going to its first hole would close a loop.
pub view Strand() {
  held = needle.held else return

  <g class="strand"><Trail stitches={game.sewing.thread.leading_to(held)}/></g>
}

pub view EarlyLoop() {
  some(:refused(link, :early_loop(stitches))) = needle.notice else return

  <g class="loop">
    <rect class="veil" x="-2" y="-2" width={game.back.size + 3} height={game.back.size + 3}/>
    <Trail stitches={stitches}/>
    <g class="closing"><Line stitch={game.sewing.puzzle.hidden(link)}/></g>
  </g>
}

// Some visible stitches, and the hidden ones between them.
view Trail(stitches: [Int]) {
  puzzle = game.sewing.puzzle

  for at, stitch in stitches key at {
    <g class="in-front"><Line stitch={puzzle.stitches[stitch]}/></g>
    if stitches.get(at + 1) is some(to) {
      <g class="behind"><Line stitch={puzzle.hidden(Link { from: stitch, to })}/></g>
    }
  }
}

view Line(stitch: Stitch) {
  <polyline points={game.back.points([stitch.start, stitch.end])}/>
}
