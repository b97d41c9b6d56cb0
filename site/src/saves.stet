// Keeps the player's progress and choice of dragon in the browser, and holds on to whatever
// couldn't be saved yet. No other file touches storage.
import storage
import ./dragons { Dragon }
import ./game
import ./progress { Draft, Progress, Work }

// A slot whose save has failed keeps its own value, and hears no more from other tabs. So the slot
// that's read is never written.
live reader = storage.slot("progress", Progress(), on.outside_change: hear_change())
live writer = storage.slot("progress", Progress())

live choice = storage.slot<Text>("dragon", "")

var draft = Draft(@reader.value)

pub live is_saved = @draft.is_saved()

// The dragons whose unsaved work has given way to another tab's, since the last move.
pub var lost = Set<Dragon>()

pub fn work_on(dragon: Dragon) -> Work { @draft.shown.work_on(dragon) }

pub fn last_choice() -> Dragon { Dragon.from_name(@choice.value) else Dragon.hatchling }

pub fn save_choice(dragon: Dragon) { @choice.set(dragon.name) }

// Changes the work that the player had `seen` on the chosen dragon, and tries to save all that's
// unsaved. Returns false, and does neither, if another tab has changed that work since. A change
// that storage has no room for is still made.
pub fn save_work(dragon: Dragon, seen: Work, changed: Work) -> Bool {
  @lost = Set()
  catch_up()
  if not @draft.show_unless_overtaken(dragon, seen, changed) { return false }

  // It only counts as saved once the reader has heard of it.
  @writer.set(@draft.shown)
  if @choice.has_failed { save_choice(dragon) }
  true
}

// This hears the tab's own writes too, but not until the handler that made one is over. So whoever
// calls `save_work` can bring their own state up to date afterward.
fn hear_change() {
  catch_up()
  game.hear_saved_work()
}

// A tab that was frozen has missed other tabs' saves, so this reads storage afresh.
fn catch_up() {
  @reader.read_again()
  for dragon in @draft.catch_up(@reader.value) { @lost.add(dragon) }
}
