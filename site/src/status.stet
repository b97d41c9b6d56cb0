// The line that tells the player what just happened, or what to do next.
import ./finale
import ./game
import ./hint { Hint }
import ./needle
import ./replay { Scrubber }
import ./words

pub view Status() {
  <div
    class="note"
    class.warns={needle.notice is some(notice) and notice is not :hint(_, _) | :last_ring(:sewn(_))}
  >
    <p role="status">{message()}</p>
    <Offer/>
  </div>
}

// A button for whatever the message suggests.
view Offer() {
  if needle.notice is some(:hint(shown, _)) {
    <div class="offers"><HintButtons shown={shown}/></div>
  } else if needle.tool == :needle
      and needle.held is some(held)
      and game.sewing.thread.next[held] is not none {
    <button class="small" on.click={game.unpick(held)}>"Unpick it"</button>
  } else if game.is_solved {
    <Scrubber/>
  }
}

view HintButtons(shown: Hint) {
  match shown {
    :mistake(link) => <button class="small" on.click={game.unpick(link.from)}>"Unpick it"</button>
    :wrong_cross(link) => <button class="small" on.click={needle.try_link(:chalk, link)}>
      "Rub it out"
    </button>
    :forced(deduction, rivals) => {
      <button class="small" on.click={needle.try_link(:needle, deduction.link)}>
        "Sew it for me"
      </button>
      if not rivals.is_empty() {
        <button id="show-why" class="small" on.click={needle.show_why()}>"Show why"</button>
      }

      // This is last, so that no other button moves under a second click when it goes.
      if rivals.any(rival => not game.board.crosses.has(rival.link)) {
        <button class="small" on.click={chalk_rivals()}>"Chalk them"</button>
      }
    }
  }
}

// The button goes, so it hands the focus on.
fn chalk_rivals() {
  if needle.chalk_rivals() { Window.focus("show-why") }
}

// Of all that could be said, the first here that applies is shown.
fn message() -> Text {
  if needle.notice is some(notice) { return words.notice(game.sewing, notice) }
  if needle.held is some(held) { return words.holding(game.sewing.puzzle, needle.tool, held) }
  if finale.is_awake and game.next_sleeper() is none { return words.all_awake }
  if finale.is_awake { return words.awake(game.dragon) }
  if game.is_solved { return words.solved }
  if game.side == :front { return words.asleep }
  if game.sewing.broken_clues().first() is some(clue) {
    return words.broken_clue(game.sewing, clue)
  }

  if needle.tool == :chalk { return words.how_to_chalk }
  if game.sewing.thread.links().is_empty() { words.how_to_start } else { words.how_to_go_on }
}
