// The controls beside the hoop.
import icons { Icon }
import widgets/dialog
import ./game
import ./status { Status }

pub view Panel() {
  <section class="work" aria-label="This puzzle">
    <Tally/>
    <Status/>
    <button class="flip" class.primary={game.side == :front} on.click={game.flip()}>
      <Icon name={icons.refresh_cw}/>
      if game.side == :front { "Flip to the back" } else { "Flip to the front" }
    </button>
    <button class="ghost small" on.click={await offer_next_puzzle()}>"New puzzle"</button>
  </section>
}

fn offer_next_puzzle() {
  if not game.sewing.thread.links().is_empty() and not game.sewing.is_solved() {
    detail = "The same dragon gets a different hidden thread, and your stitches here are lost."
    if not await dialog.confirm("Leave this puzzle?", detail: detail, accept: "Leave it") { return }
  }

  game.next_puzzle()
}

view Tally() {
  (sewn, total) = (game.sewing.thread.links().size, game.sewing.puzzle.stitches.size)

  <div class="tally">
    <h2>"{game.dragon.title} " <small>"no. {game.number}"</small></h2>
    <p class="reach">"Reach " <strong>"{game.sewing.puzzle.reach}"</strong></p>
    <p class="sewn">"Sewn " <strong>"{sewn}"</strong> " of {total}"</p>
    <progress aria-label="Hidden stitches sewn" value={sewn} max={total}></progress>
  </div>
}
