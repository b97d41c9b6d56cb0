// Keeps the player's progress in the browser, and holds on to whatever couldn't be saved yet.
import storage
import ./dragons { Dragon }
import ./game
import ./progress { Draft, Progress, Work }

// A slot whose save has failed keeps its own value, and hears no more from other tabs. So the slot
// that's read is never written.
live reader = storage.slot("progress", Progress(), on.outside_change: hear_change())
live writer = storage.slot("progress", Progress())

var draft = Draft(@reader.value)

pub live is_saved = @draft.is_saved()

// The dragons whose unsaved work has given way to another tab's, since the last move.
pub var lost = Set<Dragon>()

pub fn work_on(dragon: Dragon) -> Work { @draft.shown.work_on(dragon) }

// Changes the work that the player had `seen`, ready for `write`. Returns false, and changes
// nothing, if another tab has changed that work since.
pub fn replace(dragon: Dragon, seen: Work, changed: Work) -> Bool {
  @lost = Set()
  catch_up()
  @draft.replace(dragon, seen, changed)
}

// Tries to save all that's unsaved. It only counts as saved once the reader has heard of it.
pub fn write() { @writer.set(@draft.shown) }

fn hear_change() {
  catch_up()
  game.hear_other_tab()
}

// A tab that was frozen has missed other tabs' saves, so this reads storage afresh.
fn catch_up() {
  @reader.read_again()
  for dragon in @draft.catch_up(@reader.value) { @lost.add(dragon) }
}
