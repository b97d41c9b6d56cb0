// The controls beside the hoop.
import icons { Icon }
import ./game
import ./status { Status }

pub view Panel() {
  <section class="work" aria-label="This puzzle">
    <Tally/>
    <Status/>
    <button class="flip" class.primary={game.side == :front} on.click={game.flip()}>
      <Icon name={icons.refresh_cw}/>
      if game.side == :front { "Flip to the back" } else { "Flip to the front" }
    </button>
  </section>
}

view Tally() {
  (sewn, total) = (game.sewing.thread.links().size, game.sewing.puzzle.stitches.size)

  <div class="tally">
    <h2>{game.dragon.title}</h2>
    <p class="reach">"Reach " <strong>"{game.sewing.puzzle.reach}"</strong></p>
    <p class="sewn">"Sewn " <strong>"{sewn}"</strong> " of {total}"</p>
    <progress aria-label="Hidden stitches sewn" value={sewn} max={total}></progress>
  </div>
}
