// The needle, or the chalk in its place: which end it holds, and what became of the last thing that
// it tried.
import ./board { LastRing }
import ./game
import ./grid { Hole }
import ./hint { Hint, Rival }
import ./sewing { Refusal }
import ./thread { Link }

pub type Tool = needle | chalk

pub type Notice =
  | no_bead(Hole)
  | no_ring(Hole)
  | refused(link: Link, refusal: Refusal)
  | last_ring(LastRing)
  // `why` is the place among its rivals that Show why has got to.
  | hint(hint: Hint, why: Int?)
  | overtaken

pub var tool = Tool.needle

// This is the visible stitch whose end is held.
pub var held: Int? = none
pub var notice: Notice? = none

// Both name stitches by number, so neither may outlast the puzzle or the side that it was about.
tested claim if @held is some(stitch) {
  game.side == :back and 0 <= stitch < game.sewing.puzzle.stitches.size
}

// A hint that's showing is still true of the cloth.
tested claim if @notice is some(:hint(shown, _)) { game.next_hint() == shown }

pub live shown_rival: Rival? = match @notice {
  some(:hint(:forced(_, rivals), some(at))) => rivals[at]
  else => none
}

pub fn put_down() {
  @held = none
  @notice = none
}

// A hint stays, since its buttons work with either tool.
pub fn switch_tool() {
  @tool = if @tool == :needle { Tool.chalk } else { Tool.needle }
  if @notice is not some(:hint(_, _)) { @notice = none }
}

pub fn pick_up(hole: Hole) {
  @held = game.sewing.puzzle.stitch_ending_at(hole)
  @notice = if @held is none { Notice.no_bead(hole) } else { none }
}

// Sews or chalks from the end that's held to this hole. Going back to its own hole just lets go.
pub fn push_through(hole: Hole) {
  from = @held else return
  put_down()
  if game.sewing.puzzle.stitches[from].end == hole { return }

  to = game.sewing.puzzle.stitch_starting_at(hole) else {
    @notice = Notice.no_ring(hole)
    return
  }

  try_link(@tool, Link { from, to })
}

pub fn try_link(using: Tool, link: Link) {
  match using {
    :needle => game.sew(link) catch refusal { @notice = Notice.refused(link, refusal) }
    :chalk => draw_chalk(link) catch refusal { @notice = Notice.refused(link, refusal) }
  }
}

fn draw_chalk(link: Link) {
  if game.chalk(link) is some(last) { @notice = Notice.last_ring(last) }
}

// Chalk never unpicks.
pub fn try_unpick(from: Int) {
  if @tool == :needle { return game.unpick(from) }
  to = game.sewing.thread.next[from] else return
  put_down()
  @notice = Notice.refused(Link { from, to }, :sewn)
}

pub fn ask_for_hint() {
  found = game.next_hint() else return
  game.show(:back)
  @notice = Notice.hint(found, none)
}

// Goes on to the hint's next rival, and round to the first after the last.
pub fn show_why() {
  some(:hint(shown, why)) = @notice else return
  :forced(_, rivals) = shown else return
  @notice = Notice.hint(shown, why.map(at => (at + 1) % rivals.size) else 0)
}

// Returns whether the move was made.
pub fn chalk_rivals() -> Bool {
  shown = copy @notice
  some(:hint(:forced(_, rivals), _)) = shown else return false
  if not game.cross_out_all(rivals.map(rival => rival.link)) { return false }

  // Every move puts a hint away, but this one leaves it true.
  @notice = shown
  true
}

// The last move wasn't made, since another tab had got there first.
pub fn say_overtaken() { @notice = Notice.overtaken }

pub fn tap(hole: Hole) {
  if @held is none { pick_up(hole) } else { push_through(hole) }
}

pub fn is_at(hole: Hole) -> Bool {
  @held is some(stitch) and game.sewing.puzzle.stitches[stitch].end == hole
}

// The one length that the tool is offered from this end, if any. Chalk is for wrong lengths too.
pub fn exact_length(from: Int) -> Int? {
  if @tool == :needle { game.sewing.puzzle.given_length(from) } else { none }
}

// Whether this hole is the right distance from the needle. The other clues are left to the player.
pub fn can_reach(hole: Hole) -> Bool {
  from = @held else return false
  puzzle = game.sewing.puzzle
  link = Link { from, to: puzzle.stitch_starting_at(hole) else return false }
  steps = puzzle.hidden(link).length()
  puzzle.can_reach(link) and (exact_length(from) else steps) == steps
}
