// The line that tells the player what just happened, or what to do next.
import ./finale
import ./game
import ./hint { Hint }
import ./needle
import ./replay { Scrubber }
import ./words

pub view Status() {
  <div
    class="note"
    class.warns={needle.notice is some(notice) and notice is not :hint(_, _) | :last_ring(:sewn(_))}
  >
    <p role="status">{message()}</p>
    <Offer/>
  </div>
}

// A button for whatever the message suggests.
view Offer() {
  if needle.notice is some(:hint(shown, _)) {
    <div class="offers"><HintButtons shown={shown}/></div>
  } else if needle.tool == :needle
      and needle.held is some(held)
      and game.sewing.thread.next[held] is not none {
    <button class="small" on.click={game.unpick(held)}>"Unpick it"</button>
  } else if game.is_solved {
    <Scrubber/>
  }
}

view HintButtons(shown: Hint) {
  match shown {
    :mistake(link) => <button class="small" on.click={game.unpick(link.from)}>"Unpick it"</button>
    :wrong_cross(link) => <button class="small" on.click={needle.try_link(:chalk, link)}>
      "Rub it out"
    </button>
    :forced(deduction, rivals) => {
      <button class="small" on.click={needle.try_link(:needle, deduction.link)}>
        "Sew it for me"
      </button>
      if not rivals.is_empty() {
        <button id="show-why" class="small" on.click={needle.show_why()}>"Show why"</button>
      }

      // This is last, so that no other button moves under a second click when it goes.
      if rivals.any(rival => not game.board.crosses.has(rival.link)) {
        <button class="small" on.click={chalk_rivals()}>"Chalk them"</button>
      }
    }
  }
}

// The button goes, so it hands the focus on.
fn chalk_rivals() {
  if needle.chalk_rivals() { Window.focus("show-why") }
}

fn message() -> Text {
  if needle.notice is some(notice) { return words.notice(game.sewing, notice) }
  if needle.held is some(held) { return words.holding(game.sewing.puzzle, needle.tool, held) }
  if finale.is_awake and game.next_sleeper() is none {
    return "One unbroken thread, front and back. All five dragons are awake!"
  }

  if finale.is_awake {
    return "One unbroken thread, front and back. The {game.dragon.title} is awake!"
  }

  if game.is_solved {
    return "That's the whole thread. Now it sews the dragon again, in its true order."
  }

  if game.side == :front {
    return "The dragon sleeps until you find the other half of its thread, which is on the back."
  }

  words.progress(game.sewing, needle.tool)
}
