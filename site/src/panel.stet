// The controls beside the hoop.
import icons { Icon }
import ./commands
import ./game
import ./needle
import ./status { Status }

pub view Panel() {
  <section class="work" aria-label="This puzzle">
    <Tally/>
    <Status/>
    // There are always three, so that the toolbar never moves. Onward comes first, so that a second
    // click on it only flips the cloth.
    <div class="buttons">
      if game.is_solved { <Onward/> }
      <Flip/>
      if not game.is_solved {
        <button class="brief" on.click={needle.ask_for_hint()}>
          <Icon name={icons.lightbulb}/>"Hint"
        </button>
      }
      <button class="brief" aria-pressed={needle.tool == :chalk} on.click={needle.switch_tool()}>
        <Icon name={icons.pencil}/>"Chalk"
      </button>
    </div>
    <Toolbar/>
  </section>
}

view Flip() {
  <button
    id="flip"
    class.primary={game.side == :front and not game.is_solved}
    on.click={game.flip()}
  >
    <Icon name={icons.refresh_cw}/>
    if game.side == :front { "Flip to the back" } else { "Flip to the front" }
  </button>
}

view Onward() {
  match game.next_sleeper() {
    some(dragon) => <button class="primary onward" on.click={game.choose(dragon)}>
      "Next: {dragon.title}"
    </button>
    none => <button class="primary onward" on.click={game.next_puzzle(game.work)}>
      "Hide a new thread"
    </button>
  }
}

view Toolbar() {
  <div class="toolbar">
    <button class="ghost small" disabled={not game.history.can_undo()} on.click={game.undo()}>
      "Undo"
    </button>
    <button class="ghost small" disabled={not game.history.can_redo()} on.click={game.redo()}>
      "Redo"
    </button>
    <button class="ghost small" disabled={game.board.is_empty()} on.click={game.start_over()}>
      "Start over"
    </button>
    <button class="ghost small" on.click={await commands.offer_next_puzzle()}>"New puzzle"</button>
  </div>
}

view Tally() {
  (sewn, total) = (game.sewing.thread.links().size, game.sewing.puzzle.stitches.size)

  <div class="tally">
    <h2>"{game.dragon.title} " <small>"no. {game.number}"</small></h2>
    <p class="reach">"Reach " <strong>"{game.sewing.puzzle.reach}"</strong></p>
    <progress aria-label="Hidden stitches sewn" value={sewn} max={total}></progress>
    <p class="sewn">"Sewn " <strong>"{sewn}"</strong> " of {total}"</p>
  </div>
}
