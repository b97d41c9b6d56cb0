// What the player has to know about saving. It can't be dismissed, and stays in view as the page
// scrolls.
import ./saves

pub view Warnings() {
  <div class="warnings" role="alert">
    if not saves.is_saved {
      <p class="unsaved">"Moves not saved: storage was full or blocked."</p>
    }
    for dragon in saves.lost key dragon.name {
      <p class="lost">
        "Another tab changed the {dragon.title}, so your unsaved moves on it are lost."
      </p>
    }
  </div>
}
