// The marks on the back: the clues, the loose ends and free starts, and the player's chalk crosses.
import ./game
import ./grid { Hole, Square }
import ./keyboard
import ./needle
import ./puzzle { Clue, Verdict }
import ./rim
import ./words

pub view SquareTint(clue: Clue) {
  :crossings(square, _) = clue else return

  <SquareBox class="tint is-{verdict_on(clue).name}" square={square}/>
}

pub view SquareBox(square: Square, ...rect) {
  middle = game.back.middle_of(square)

  <rect ... x={middle.x - 0.5} y={middle.y - 0.5} width="1" height="1"/>
}

// This is apart from its tint so that the threads can pass between the two.
pub view SquareCount(clue: Clue) {
  :crossings(square, count) = clue else return
  middle = game.back.middle_of(square)

  <text
    class="count is-{verdict_on(clue).name}"
    x={middle.x}
    y={middle.y}
    role="img"
    aria-label={words.square_label(game.sewing, square, count)}
  >
    "{count}"
  </text>
}

pub view HoleMark(hole: Hole) {
  place = game.back.place(hole)
  crosses = shown_crosses(hole)
  is_crossed = needle.held is some(held) and game.board.crossed_rings(held).has(hole)

  <g
    id="hole-{hole.name()}"
    class="hole"
    class.held={needle.is_at(hole)}
    class.offered={needle.can_reach(hole) and not is_crossed}
    class.crossed={is_crossed}
    transform="translate({place.x} {place.y})"
    role="button"
    aria-label={words.hole_label(game.sewing, hole, crosses)}
    tabindex={if hole == keyboard.tab_stop { 0 } else { -1 }}
    on.focus={keyboard.focus_came_to(hole)}
    on.keydown={keyboard.press_at(hole, event)}
  >
    <circle class="cursor" r="0.5"/>
    <circle class="eyelet" r="0.1"/>
    if game.sewing.has_free_start(hole) { <circle class="ring" r="0.36"/> }
    if game.sewing.puzzle.stitch_ending_at(hole) is some(stitch) { <End stitch={stitch}/> }
    for at, mark in rim.mark_places(place, crosses.map(ring => game.back.place(ring))) key at {
      <g class="chalk-mark" transform="translate({mark.x.to_fixed(3)} {mark.y.to_fixed(3)})">
        <circle r={rim.mark_radius}/>
        <path d="M-0.05 -0.05l0.1 0.1m0 -0.1l-0.1 0.1"/>
      </g>
    }
    if is_crossed { <RingCross hole={hole}/> }
  </g>
}

// It's drawn as four arms, so that it can leave a gap for a bead's number.
view RingCross(hole: Hole) {
  puzzle = game.sewing.puzzle
  has_number = puzzle.stitch_ending_at(hole) is some(end) and puzzle.given_length(end) is not none

  <g class="ring-cross">
    for degrees in [45, 135, 225, 315] {
      <line transform="rotate({degrees})" x1={if has_number { 0.23 } else { 0.0 }} x2="0.48"/>
    }
  </g>
}

// A bead of gold while the end is loose. One that has a length clue stays to show its verdict.
view End(stitch: Int) {
  is_loose = game.sewing.thread.next[stitch] is none

  if game.sewing.puzzle.given_length(stitch) is some(steps) {
    <g class="length is-{verdict_on(:length(stitch, steps)).name}">
      <circle class.bead={is_loose} r="0.26"/>
      <text>"{steps}"</text>
    </g>
  } else if is_loose {
    <circle class="bead" r="0.19"/>
  }
}

// The rings that are crossed out for the bead at this hole. A sewn bead's only show while it's
// held.
fn shown_crosses(hole: Hole) -> List<Hole> {
  from = game.sewing.puzzle.stitch_ending_at(hole) else return []
  if game.sewing.thread.next[from] is not none and needle.held != from { return [] }
  game.board.crossed_rings(from)
}

fn verdict_on(clue: Clue) -> Verdict { game.sewing.puzzle.verdict(game.sewing.thread, clue) }
