// The wooden hoop that holds the cloth, and turns over.
import ./back { Back }
import ./front { Front }
import ./game
import ./needle
import ./settling

pub view Hoop() {
  <div class="hoop" class.turned={game.side == :back}>
    <div
      class="face face-front"
      role="presentation"
      inert={game.side != :front}
      on.click={if not settling.is_too_soon(:click) { game.flip() }}
    >
      <div class="cloth"><Front dragon={game.dragon}/></div>
    </div>
    <div class="face face-back" inert={game.side != :back}>
      <div class="cloth" class.chalking={needle.tool == :chalk}><Back/></div>
    </div>
  </div>
}
