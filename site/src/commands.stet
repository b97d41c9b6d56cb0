// What the buttons and the keyboard shortcuts do.
import widgets/shortcuts { Command }
import ./game
import ./keyboard
import ./needle
import ./settling

pub type Action = flip | hint | switch_tool | put_down | undo | redo

pub const all: List<Command<Action>> = [
  Command { id: Action.flip, label: "Flip the cloth", keys: "f" },
  Command { id: Action.hint, label: "Get a hint", keys: "h" },
  Command { id: Action.switch_tool, label: "Switch between needle and chalk", keys: "c" },
  Command { id: Action.put_down, label: "Put the needle down", keys: "escape" },
  Command { id: Action.undo, label: "Undo", keys: "mod+z" },
  Command { id: Action.redo, label: "Redo", keys: "mod+shift+z" },
]

var listener = shortcuts.Listener()

pub fn hear(event: KeyEvent) {
  wanted = @listener.press(event, all) else return
  match wanted {
    :flip => flip_and_focus()
    :hint => needle.ask_for_hint()
    :switch_tool => needle.switch_tool()
    :put_down => needle.put_down()
    :undo => game.undo()
    :redo => game.redo()
  }
}

// The side that's turned away can't keep the focus.
action flip_and_focus() {
  restart if running

  game.flip()
  await next_draw()
  Window.focus(if game.side == :back { "hole-{keyboard.tab_stop.name()}" } else { "flip" })
}

pub fn offer_next_puzzle() {
  // Another tab may change the work while the question is open.
  asked_about = copy game.work
  if not game.board.is_empty() and not game.is_solved {
    detail =
      "The same dragon gets a different hidden thread, and your stitches and chalk here are lost."
    if not await settling.confirm("Leave this puzzle?", detail, accept: "Leave it") { return }
  }

  game.next_puzzle(asked_about)
}
