// Once a puzzle is solved, its thread sews the dragon again in its true order.
import ./game
import ./sewing { Pass }

// The finished back is left in view for a moment, and the cloth needs time to turn over.
const time_to_admire = 1s
const seconds_to_turn = 0.8

type Stage = still | admiring | sewing | paused

var stage = Stage.still

// How many passes of the needle are done, with a fraction for the one that's under way. It's
// negative while the cloth is turning.
var position = 0.0

pub live passes: List<Pass> = if game.is_solved { game.sewing.passes() } else { [] }
pub live is_showing = game.is_solved and @stage is :sewing | :paused
pub live is_awake = game.is_solved and @stage == :still

pub live passes_done: Int = if @is_showing {
  @position.floor().to_int_clamped(0, @passes.size)
} else {
  @passes.size
}

pub live fraction = max(@position, 0.0) - F64(@passes_done)

// A larger dragon takes longer, but not in proportion.
live passes_a_second = F64(@passes.size) / (6.0 + F64(@passes.size) / 10.0)

pub fn begin() { @stage = :admiring }

pub fn stop() { @stage = :still }

pub fn replay() {
  @position = if game.side == :back { -seconds_to_turn * @passes_a_second } else { 0.0 }
  game.show(:front)
  @stage = :sewing
}

pub fn pause_at(done: Int) {
  game.show(:front)
  @position = F64(done)
  if done < @passes.size { @stage = :paused }
}

task admire {
  run while @stage == :admiring

  await sleep(time_to_admire)
  replay()
}

task sew_again {
  run while @stage == :sewing

  var last_frame = await Window.next_frame()
  while @position < F64(@passes.size) {
    now = await Window.next_frame()

    // A hidden tab gets no frames, and shouldn't skip the show when it comes back.
    @position += min(now - last_frame, 250.0) / 1000.0 * @passes_a_second
    last_frame = now
  }

  stop()
}
