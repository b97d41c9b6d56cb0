// When a click or a tap flips or uncovers the cloth, a quick second one wasn't meant for what's now
// under it. So the cloth ignores any press that starts while it's settling.
import ./game
import ./layout { Side }

const settling_time = 500ms

// How things stood when the latest press started, anywhere on the page.
data Start { side: Side, was_settling: Bool }

var start: Start? = none

pub live is_under_way = begin.running

// A click comes at the end of its press, which may be after the cloth has settled.
pub live is_click_too_soon = @start?.was_settling else false

pub action begin() {
  restart if running

  await sleep(settling_time)
}

pub fn hear_press() {
  @start = Start { side: game.side, was_settling: @is_under_way }
}

// The replay's slider flips the cloth as it's touched, and a finger sends it no click.
pub fn hear_release() {
  if @start is some(pressed) and pressed.side != game.side { begin() }
}

// The page hears a click after its target has acted on it, so this covers every button that flips.
pub fn hear_click() {
  hear_release()
  @start = none
}

// Stet's own notice lies outside the page's elements, and may cover the cloth until it's dismissed.
task hear_notice {
  loop {
    await Window.wait_for_press_outside("main")
    begin()
  }
}
