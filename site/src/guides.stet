// Guides on the back, which come and go: the needle's reach, its strand, hints and loops.
import ./deduction { Deduction }
import ./game
import ./grid { Stitch }
import ./hint { Rival }
import ./layout { Point }
import ./marks { SquareBox }
import ./needle
import ./thread { Link }

// A hint's halo, when it's at rest. guides.css has it swell for a moment.
const halo_radius = 1.02
const halo_width = 0.24

// Steps are counted across and then down, so the holes at any one distance make a diamond.
pub view Reach() {
  held = needle.held else return
  puzzle = game.sewing.puzzle
  given = needle.exact_length(held)
  steps = given else puzzle.reach
  middle = game.back.place(puzzle.stitches[held].end)

  <polygon
    class="diamond"
    class.exact={given is not none}
    transform="translate({middle.x} {middle.y})"
    points="0,{-steps} {steps},0 0,{steps} {-steps},0"
  />
}

// All the thread that leads up to the needle. Going to its first hole would close a loop.
pub view Strand() {
  held = needle.held else return

  <g class="strand"><Trail stitches={game.sewing.thread.leading_to(held)}/></g>
}

pub view EarlyLoop() {
  some(:refused(link, :early_loop(stitches)) | :last_ring(:early_loop(link, stitches))) =
    needle.notice else return

  <g class="loop">
    <Veil/>
    <Trail stitches={stitches}/>
    <g class="closing"><Line stitch={game.sewing.puzzle.hidden(link)}/></g>
  </g>
}

// Fades all that's drawn before it, so that a loop stands out. A hint's circle lies under it and
// mustn't fade, so it can have a window.
view Veil(window_at: Point? = none) {
  width = game.back.size + 3
  window = window_at.map(middle => window_for_halo(middle)) else ""

  <path class="veil" d="M-2 -2h{width}v{width}h{-width}z{window}"/>
}

// It goes the other way round from the veil's edge, which leaves it unfilled.
fn window_for_halo(middle: Point) -> Text {
  edge = halo_radius + halo_width / 2.0
  (radius, across) = (edge.to_fixed(2), (2.0 * edge).to_fixed(2))
  half_turn = "a{radius} {radius} 0 0 0"
  "M{middle.x} {middle.y}m0 -{radius}{half_turn} 0 {across}{half_turn} 0 -{across}z"
}

// This is apart from the other hints' marks, since it goes under its thread.
pub view Mistake() {
  some(:hint(:mistake(link), _)) = needle.notice else return

  <g class="mistake"><Line stitch={game.sewing.puzzle.hidden(link)}/></g>
}

// Rings the place that a hint is about. It goes under the holes and the threads, so it can't hide
// one. Its dark line runs beyond a square's corner holes, and short of the holes next to a bead.
pub view HintCircle() {
  some(:hint(:forced(deduction, _), _)) = needle.notice else return
  middle = subject_of(deduction)

  <circle class="halo" cx={middle.x} cy={middle.y} r={halo_radius} stroke-width={halo_width}/>
  <circle class="hinted" cx={middle.x} cy={middle.y} r="0.855"/>
}

// Draws a wrong cross, or the rival that Show why has got to.
pub view HintMark() {
  some(:hint(shown, _)) = needle.notice else return

  if shown is :wrong_cross(link) { <g class="wrong-cross"><Arrow link={link}/></g> }
  if shown is :forced(deduction, _) and needle.shown_rival is some(rival) {
    if rival.obstacle is :early_loop(_) { <Veil window_at={subject_of(deduction)}/> }
    <RivalMark rival={rival}/>
  }
}

// A stitch that's ruled out, over whatever is in its way.
view RivalMark(rival: Rival) {
  if rival.obstacle is :early_loop(stitches) {
    <g class="loop" class.single={stitches.size == 1}><Trail stitches={stitches}/></g>
  }
  if rival.obstacle is :full_square(square) { <SquareBox class="overfilled" square={square}/> }
  <g class="rival"><Arrow link={rival.link}/></g>
}

fn subject_of(deduction: Deduction) -> Point {
  hidden = game.sewing.puzzle.hidden(deduction.link)
  match deduction.reason {
    :only_way_out => game.back.place(hidden.start)
    :only_way_in => game.back.place(hidden.end)
    :square_needs_it(square) => game.back.middle_of(square)
  }
}

// Some visible stitches, and the hidden ones between them.
view Trail(stitches: [Int]) {
  puzzle = game.sewing.puzzle

  for at, stitch in stitches key at {
    <g class="in-front"><Line stitch={puzzle.stitches[stitch]}/></g>
    if stitches.get(at + 1) is some(to) {
      <g class="behind"><Line stitch={puzzle.hidden(Link { from: stitch, to })}/></g>
    }
  }
}

// A stitch that isn't sewn. Its head stops at the ring, to stay clear of any number in that.
view Arrow(link: Link) {
  hidden = game.sewing.puzzle.hidden(link)
  (from, to) = (game.back.place(hidden.start), game.back.place(hidden.end))

  <g class="arrow">
    <Line stitch={hidden}/>
    <path transform={to.facing(from)} d="M0.34 0l0.5 -0.26v0.52z"/>
  </g>
}

view Line(stitch: Stitch) {
  <polyline points={game.back.points([stitch.start, stitch.end])}/>
}
