// Sewing by keys. The holes are one stop for Tab, and the arrows move among them.
import ./compass { Direction }
import ./game
import ./grid { Hole }
import ./needle
import ./pointer

var last_focused: Hole? = none

live holes = game.sewing.puzzle.holes()
pub live tab_stop = @holes.first_where(hole => hole == @last_focused) else @holes[0]

pub fn focus_came_to(hole: Hole) { @last_focused = hole }

pub fn press_at(hole: Hole, event: KeyEvent) {
  if event.ctrl or event.meta or event.alt { return }
  match event.key {
    "Enter" | " " => if not event.repeat { needle.tap(hole) }
    "Delete" | "Backspace" => unpick_at(hole)
    else => move(hole, Direction.all.first_where(it => it.key == event.key) else return)
  }

  // The thread shouldn't trail after a mouse that's only resting on the cloth.
  pointer.leave()
  event.prevent_default()
}

fn move(from: Hole, direction: Direction) {
  hole = compass.neighbor(@holes, game.back, from, direction) else return
  Window.focus("hole-{hole.name()}")
}

fn unpick_at(hole: Hole) {
  needle.try_unpick(game.sewing.puzzle.stitch_ending_at(hole) else return)
}
