// The dragon as it's being sewn again, and the slider that goes through it by hand.
import icons { Icon }
import ./cloth { Gold, Needle }
import ./finale
import ./layout { Face, Point }

pub view Resewing(face: Face) {
  for at, pass in finale.passes[..finale.passes_done] key at {
    <Piece
      from={face.place(pass.stitch.start)}
      to={face.place(pass.stitch.end)}
      is_visible={pass.is_visible}
    />
  }
  <Tip face={face}/>
}

// This is the only part that's drawn again on every frame.
view Tip(face: Face) {
  pass = finale.passes.get(finale.passes_done) else return
  from = face.place(pass.stitch.start)
  tip = from.part_way_to(face.place(pass.stitch.end), finale.fraction)

  <g class="tip" class.submerged={not pass.is_visible}>
    if tip != from {
      <Piece from={from} to={tip} is_visible={pass.is_visible}/>
    }
    <circle cx={tip.x} cy={tip.y} r="0.16"/>
    <Needle tip={tip}/>
  </g>
}

// A hidden stitch only glimmers through the cloth.
view Piece(from: Point, to: Point, is_visible: Bool) {
  if is_visible {
    <Gold from={from} to={to}/>
  } else {
    <line class="glimmer" x1={from.x} y1={from.y} x2={to.x} y2={to.y}/>
  }
}

pub view Scrubber() {
  <div class="scrubber">
    <span>{caption()}</span>
    <button class="small" on.click={finale.replay()}>
      <Icon name={icons.play}/>"Sew it again"
    </button>
    <input
      type="range"
      aria-label="Follow the thread"
      aria-valuetext={caption()}
      min="0"
      max={finale.passes.size}
      value={finale.passes_done}
      on.input={finale.pause_at(value)}
    />
  </div>
}

fn caption() -> Text {
  if finale.passes_done == 0 { return "The needle is threaded." }
  if not finale.is_showing { return "Slide to follow the thread." }
  pass = finale.passes[finale.passes_done - 1]
  side = if pass.is_visible { "front" } else { "back" }
  "{finale.passes_done} of {finale.passes.size}: {pass.stitch.start.name()} to {pass.stitch.end.name()}, on the {side}"
}
