// Turns a mouse's or a finger's presses on the back into taps and drags of the needle.
import ./aim
import ./game
import ./layout { Point }
import ./needle
import ./settling

// A press that strays farther than this is a drag.
const slack = 0.45

data Press { id: Int, origin: Point, is_drag: Bool = false }

var press: Press? = none

// Where the needle is being pointed, if anywhere.
pub var position: Point? = none

pub fn down(event: PointerEvent) {
  if settling.is_too_soon(:press) { return }

  // A second finger is starting a pinch, so the first shouldn't sew anything.
  if @press is some(first) and first.id != event.id { return cancel() }
  origin = game.back.point_under(event) else return
  if event.button == 0 { @press = Press { id: event.id, origin } }
}

pub fn move(event: PointerEvent) {
  point = game.back.point_under(event) else return cancel()
  @position = point
  current = @press else return
  if current.id != event.id or current.is_drag or current.origin.distance_to(point) <= slack {
    return
  }

  @press = Press { ..current, is_drag: true }
  match aim.hole_near(game.sewing, game.back, current.origin) {
    some(hole) => needle.pick_up(hole)
    none => needle.put_down()
  }
}

pub fn up(event: PointerEvent) {
  finished = @press else return
  if finished.id != event.id { return }

  point = game.back.point_under(event) else return cancel()
  @press = none
  if finished.is_drag { drop(point) } else { tap(finished.origin) }
}

pub fn leave() { @position = none }

pub fn cancel() {
  if @press?.is_drag else false { needle.put_down() }
  @press = none
  @position = none
}

fn tap(point: Point) {
  if needle.held is not none { return drop(point) }
  match aim.target_at(game.sewing, game.back, point) {
    :hole(hole) => needle.pick_up(hole)
    :thread(from) => needle.try_unpick(from)
    :bare_cloth => needle.put_down()
  }
}

fn drop(point: Point) {
  match aim.hole_near(game.sewing, game.back, point) {
    some(hole) => needle.push_through(hole)
    none => needle.put_down()
  }
}
