// When a click or a tap flips or uncovers the cloth, a quick second one wasn't meant for what's now
// under it. So the cloth ignores any press that starts while it's settling. All that starts the
// wait is here. A dialog covers the cloth, so open each one with this file's `Dialog` or `confirm`.
import widgets/dialog
import ./game
import ./layout { Side }

const settling_time = 500ms

// How things stood when the latest press started, anywhere on the page.
data Start { side: Side, was_settling: Bool }

var start: Start? = none

action settle() {
  restart if running

  await sleep(settling_time)
}

// The back acts on a press as it starts. The front acts on the click at its end, by when the cloth
// may have settled.
pub type Input = press | click

pub fn is_too_soon(input: Input) -> Bool {
  match input {
    :press => settle.running
    :click => @start?.was_settling else false
  }
}

// The page's <main>, which hears every press start and end. The end matters for the replay's
// slider, which flips the cloth as it's touched, and gets no click from a finger.
pub view Main(children: view(), ...main) {
  <main
    ...
    on.pointerdown={@start = Start { side: game.side, was_settling: settle.running }}
    on.pointerup={settle_if_flipped()}
  >
    children()
  </main>
}

// Goes round all that can flip the cloth, and hears each click after its target has acted on it.
// <main> doesn't, since Stet warns of a click handler on anything but a control or a plain wrapper.
pub view Controls(children: view()) {
  <div
    role="presentation"
    style.display="contents"
    on.click={
      settle_if_flipped()
      @start = none
    }
  >
    children()
  </div>
}

fn settle_if_flipped() {
  if @start is some(pressed) and pressed.side != game.side { settle() }
}

// The cloth settles when this stops being drawn, whatever closed it.
pub view Dialog(label: Str, on.close, children: view()) {
  task settle_when_gone {
    on_exit(() => settle())
    await until false
  }

  <dialog.Dialog aria-label={label} on.close={on.close()}>children()</dialog.Dialog>
}

pub fn confirm(question: Str, detail: Str, accept: Str) -> Bool {
  is_accepted = await dialog.confirm(question, detail: detail, accept: accept)
  settle()
  is_accepted
}

// Stet's own bar about a failed save lies outside <main>, and may cover the cloth until a press
// dismisses it.
task settle_after_press_outside {
  loop {
    await Window.wait_for_press_outside("main")
    settle()
  }
}
