// The line that tells the player what just happened, or what to do next.
import ./game
import ./needle
import ./words

pub view Status() {
  <div class="note" class.warns={needle.notice is some(notice) and notice is not :hint(_)}>
    <p role="status">{message()}</p>
    <Offer/>
  </div>
}

// A button for whatever the message suggests.
view Offer() {
  if needle.notice is some(:hint(:forced(deduction, _))) {
    <button class="small" on.click={needle.try_link(deduction.link)}>"Sew it for me"</button>
  } else if needle.notice is some(:hint(:mistake(link))) {
    <button class="small" on.click={game.unpick(link.from)}>"Unpick it"</button>
  } else if needle.held is some(held) and game.sewing.thread.next[held] is not none {
    <button class="small" on.click={game.unpick(held)}>"Unpick it"</button>
  }
}

fn message() -> Text {
  if game.side == :front {
    return "You can see half of the thread. The other half is on the back."
  }

  if needle.notice is some(notice) { return words.notice(game.sewing.puzzle, notice) }
  if needle.held is some(held) { return words.holding(game.sewing.puzzle, held) }
  words.progress(game.sewing)
}
