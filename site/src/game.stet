// The puzzle that's in the hoop, and what has been sewn and chalked in it.
import extra/undo { History }
import ./board { Board, LastRing }
import ./dragons { Dragon }
import ./finale
import ./hint { Hint, hint_for }
import ./layout { Face, Side }
import ./loom
import ./needle
import ./pointer
import ./progress { Work }
import ./saves
import ./sewing { Sewing }
import ./thread { Link }

pub var dragon = saves.last_choice()
pub var side = Side.front
pub var history = History<Board>.new()

pub live work = saves.work_on(@dragon)

// The work that this tab's history and needle are about. It tells another tab's change to this
// dragon from a change to the others.
var known_work = @work
tested claim @known_work == @work

// The loom follows this, and not all of the work, so that a move doesn't set it weaving.
pub live number: Int = @work.number

pub live board = Board.restored(loom.answer.puzzle, @work.links, @work.crosses)
pub live sewing = @board.sewing
pub live is_solved = @sewing.is_solved()
pub live back = Face { size: @dragon.size, side: :back }

pub fn next_hint() -> Hint? { hint_for(@board, loom.answer.thread) }

pub fn was_ever_solved(which: Dragon) -> Bool { saves.work_on(which).was_ever_solved }

pub fn show(wanted: Side) {
  pointer.cancel()
  needle.put_down()
  finale.stop()
  @side = wanted
}

pub fn flip() {
  show(if @side == :front { :back } else { :front })
}

pub fn choose(chosen: Dragon) {
  if chosen == @dragon { return }
  @dragon = chosen
  forget_moves()
  show(:front)
  saves.save_choice(chosen)
}

// The next dragon that has never been solved, going round to the first after the last.
pub fn next_sleeper() -> Dragon? {
  sleepers = Dragon.all.filter(other => not was_ever_solved(other))
  sleepers.min_by(other => (Int(other) - Int(@dragon)).floor_mod(Dragon.all.size))
}

// Hides a different thread behind the same dragon, in place of the work that the player chose to
// leave.
pub fn next_puzzle(left: Work) {
  forget_moves()
  show(:back)
  change_work(left, Work { ..left, number: loom.weave_next(), links: [], crosses: [] })
}

// Fails with a Refusal if the stitch would break a rule.
pub fn sew(link: Link) {
  var changed = copy @board
  changed.sew(link)
  change_board_with_undo(changed)
}

pub fn unpick(from: Int) {
  var changed = copy @board
  changed.unpick(from)
  change_board_with_undo(changed)
}

// Crosses a stitch out, or rubs its cross out. Fails with a Refusal if it's sewn or out of reach.
// A stitch that the cross sews is part of the same move. A move that isn't made has no last ring.
pub fn chalk(link: Link) -> LastRing? {
  var changed = copy @board
  last = changed.chalk(link)
  if change_board_with_undo(changed) { last } else { none }
}

// Returns whether the move was made.
pub fn cross_out_all(links: [Link]) -> Bool {
  var changed = copy @board
  changed.cross_out_all(links)
  change_board_with_undo(changed)
}

pub fn start_over() { change_board_with_undo(Board(Sewing(loom.answer.puzzle))) }

pub fn undo() {
  var changed = copy @board
  if @history.undo(edit changed) { change_board(changed) }
}

pub fn redo() {
  var changed = copy @board
  if @history.redo(edit changed) { change_board(changed) }
}

// Some tab has saved, which may be this one.
pub fn hear_saved_work() {
  if @work != @known_work { forget_moves() }
}

// Earlier moves mean nothing in another puzzle, and would wipe out what another tab has sewn.
fn forget_moves() {
  needle.put_down()
  finale.stop()
  @history.clear()
  @known_work = @work
}

fn change_board_with_undo(changed: Board) -> ignorable Bool {
  if changed != @board { @history.record(@board) }
  change_board(changed)
}

// Stitches and chalk only change on the back, so that's turned up for the player to see. Returns
// whether the move was made.
fn change_board(changed: Board) -> ignorable Bool {
  show(:back)
  is_only_chalk = changed.sewing == @sewing and changed.crosses != @board.crosses
  is_made = change_work(@work, Work {
    ..@work,
    links: changed.sewing.thread.links(),
    crosses: changed.crosses,
    was_ever_solved: @work.was_ever_solved or changed.sewing.is_solved(),
  })

  if is_made and changed.sewing.is_solved() and not is_only_chalk { finale.begin() }
  is_made
}

// Every move ends here, and so does a new puzzle. It's made, and saved if there's room, unless
// another tab has changed the work since it was seen. Then this tells the player, and returns
// false.
fn change_work(seen: Work, changed: Work) -> ignorable Bool {
  if saves.save_work(@dragon, seen, changed) {
    @known_work = changed
    return true
  }

  forget_moves()
  needle.say_overtaken()
  false
}
