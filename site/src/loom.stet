// Weaves the puzzle that's in the hoop. That's slow, so it's only done again when the dragon or the
// puzzle's number changes.
import ./game
import ./weaver { Woven }

// The puzzle that `weave_next` last found, which needn't be woven again.
var found: Woven? = none

live woven: Woven = match @found {
  some(ready) if ready.dragon == game.dragon and ready.number == game.number => ready
  else => Woven(game.dragon, game.number)
}

pub live answer = @woven.answer

// Finds the next puzzle that has another thread, and returns its number.
pub fn weave_next() -> Int {
  next = @woven.next()
  @found = next
  next.number
}
