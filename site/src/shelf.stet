// The row of dragons to choose from.
import ./dragons { Dragon }
import ./front { Miniature }
import ./game

pub view Shelf() {
  <div class="shelf" role="group" aria-label="Dragons">
    for dragon in Dragon.all {
      is_awake = game.was_ever_solved(dragon)
      <button
        class="plain"
        aria-label={if is_awake { "{dragon.title}, solved" } else { "{dragon.title}" }}
        aria-pressed={dragon == game.dragon}
        on.click={game.choose(dragon)}
      >
        <Miniature dragon={dragon} is_awake={is_awake}/>
        <span>{dragon.title}</span>
        if is_awake { <span class="tick">"✓"</span> }
      </button>
    }
  </div>
}
