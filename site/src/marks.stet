// The marks on the back: the clues, and the loose ends and free starts that are left to join.
import ./game
import ./grid { Hole }
import ./keyboard
import ./needle
import ./puzzle { Clue, Verdict }
import ./words

pub view SquareTint(clue: Clue) {
  :crossings(square, _) = clue else return
  middle = game.back.middle_of(square)

  <rect
    class="tint is-{verdict_on(clue).name}"
    x={middle.x - 0.5}
    y={middle.y - 0.5}
    width="1"
    height="1"
  />
}

// This is apart from its tint so that the threads can pass between the two.
pub view SquareCount(clue: Clue) {
  :crossings(square, count) = clue else return
  middle = game.back.middle_of(square)

  <text
    class="count is-{verdict_on(clue).name}"
    x={middle.x}
    y={middle.y}
    role="img"
    aria-label={words.square_label(game.sewing, square, count)}
  >
    "{count}"
  </text>
}

pub view HoleMark(hole: Hole) {
  place = game.back.place(hole)

  <g
    id="hole-{hole.name()}"
    class="hole"
    class.held={needle.is_at(hole)}
    class.offered={needle.can_reach(hole)}
    transform="translate({place.x} {place.y})"
    role="button"
    aria-label={words.hole_label(game.sewing, hole, shown_crosses(hole))}
    tabindex={if hole == keyboard.tab_stop { 0 } else { -1 }}
    on.focus={keyboard.focus_came_to(hole)}
    on.keydown={keyboard.press_at(hole, event)}
  >
    <circle class="cursor" r="0.5"/>
    <circle class="eyelet" r="0.1"/>
    if game.sewing.has_free_start(hole) { <circle class="ring" r="0.36"/> }
    if game.sewing.puzzle.stitch_ending_at(hole) is some(stitch) { <End stitch={stitch}/> }
  </g>
}

// A bead of gold while the end is loose. One that has a length clue stays to show its verdict.
view End(stitch: Int) {
  is_loose = game.sewing.thread.next[stitch] is none

  if game.sewing.puzzle.given_length(stitch) is some(steps) {
    <g class="length is-{verdict_on(:length(stitch, steps)).name}">
      <circle class.bead={is_loose} r="0.26"/>
      <text>"{steps}"</text>
    </g>
  } else if is_loose {
    <circle class="bead" r="0.19"/>
  }
}

// The rings that are crossed out for the bead at this hole. A sewn bead's only show while it's
// held.
fn shown_crosses(hole: Hole) -> List<Hole> {
  from = game.sewing.puzzle.stitch_ending_at(hole) else return []
  if game.sewing.thread.next[from] is not none and needle.held != from { return [] }
  game.board.crossed_rings(from)
}

fn verdict_on(clue: Clue) -> Verdict { game.sewing.puzzle.verdict(game.sewing.thread, clue) }
