// What the page says about the cloth. status.stet chooses which message is shown.
import ./deduction { Deduction, Obstacle }
import ./dragons { Dragon }
import ./grid { Hole, Square }
import ./hint { Rival, effort }
import ./needle { Notice, Tool }
import ./puzzle { Clue, Puzzle }
import ./sewing { Refusal, Sewing }
import ./thread { Link }

pub const asleep =
  "The dragon sleeps until you find the other half of its thread, which is on the back."

pub const how_to_start =
  "Drag from a gold bead to a ring at another hole, or tap one and then the other."

pub const how_to_go_on = "Join each bead to a ring. Tap a stitch to unpick it."
pub const how_to_chalk = "The chalk is in hand. Go from a bead to a ring to cross that stitch out, and again to rub the cross out."
pub const solved = "That's the whole thread. Now it sews the dragon again, in its true order."
pub const all_awake = "One unbroken thread, front and back. All five dragons are awake!"

pub fn awake(dragon: Dragon) -> Text {
  "One unbroken thread, front and back. The {dragon.title} is awake!"
}

pub fn broken_clue(sewing: Sewing, clue: Clue) -> Text {
  match clue {
    :length(from, steps) => "The stitch from {end_name(sewing.puzzle, from)} should be {steps.with_noun("step", "steps")} long."
    :crossings(square, count) => {
      wanted = count.with_noun("thread", "threads")
      found = sewing.puzzle.crossings(sewing.thread, square)
      "The square {square_name(square)} should have {wanted} across it, but has {found}."
    }
  }
}

pub fn holding(puzzle: Puzzle, tool: Tool, stitch: Int) -> Text {
  if tool == :chalk {
    return "The chalk is at {end_name(puzzle, stitch)}. Choose a ring up to {puzzle.reach} steps away, to cross it out or to rub its cross out."
  }

  distance = match puzzle.given_length(stitch) {
    some(steps) => "exactly {steps.with_noun("step", "steps")}"
    none => "up to {puzzle.reach} steps"
  }

  "The needle is at {end_name(puzzle, stitch)}. Choose a ring {distance} away, counting across and then up or down."
}

pub fn notice(sewing: Sewing, what: Notice) -> Text {
  puzzle = sewing.puzzle
  match what {
    :no_bead(hole) => "No stitch ends at {hole.name()}. Start from a gold bead."
    :no_ring(hole) => "No stitch starts at {hole.name()}. Take the thread to a ring."
    :refused(link, refusal) => why_refused(puzzle, link, refusal)
    :last_ring(:sewn(link)) => {
      broken = sewing.broken_clues().first().map(clue => " {broken_clue(sewing, clue)}") else ""
      "{link_name(puzzle, link)} is sewn, since it was the only one left for that bead.{broken}"
    }
    :last_ring(:early_loop(link, stitches)) => "{link_name(puzzle, link)} is the only one left, but it isn't sewn. {why_refused(puzzle, link, :early_loop(stitches))}"
    :hint(:mistake(link), _) =>
      "The stitch from {link_name(puzzle, link)} isn't where the thread went."
    :hint(:wrong_cross(link), _) =>
      "The cross from {link_name(puzzle, link)} is wrong. That's where the thread went."
    :hint(:forced(deduction, rivals), some(at)) => "{what_is_forced(puzzle, deduction)} {why_not(puzzle, rivals[at])} ({at + 1} of {rivals.size})"
    :hint(:forced(deduction, rivals), none) =>
      what_is_forced(puzzle, deduction) + why_no_other(rivals)
    :overtaken =>
      "Another tab has changed this puzzle, so that wasn't done. Here it is as it stands now."
  }
}

fn what_is_forced(puzzle: Puzzle, deduction: Deduction) -> Text {
  hidden = puzzle.hidden(deduction.link)
  match deduction.reason {
    :only_way_out => "The bead at {hidden.start.name()} has only one ring that it can go to."
    :only_way_in => "Only one bead can get to the ring at {hidden.end.name()}."
    :square_needs_it(square) =>
      "The square {square_name(square)} needs every thread that can still cross it."
  }
}

fn why_no_other(rivals: [Rival]) -> Text {
  if rivals.is_empty() { return " Nothing else is free and in reach." }
  var harms = List<Text>()
  for rival in rivals.sorted_by(it => effort(it.obstacle)) {
    if not harms.has(harm_of(rival.obstacle)) { harms.push(harm_of(rival.obstacle)) }
  }

  " Any other would {harms.join(" or ")}."
}

table harm_of(obstacle: Obstacle) -> Text {
  :wrong_length(_, _) => "be the wrong length"
  :full_square(_)     => "overfill a square"
  :early_loop(_)      => "close a loop early"
}

fn why_not(puzzle: Puzzle, rival: Rival) -> Text {
  name = link_name(puzzle, rival.link)
  match rival.obstacle {
    :wrong_length(steps, given) =>
      "{name} is {steps.with_noun("step", "steps")}, where the bead says {given}."
    :full_square(square) => "{name} would overfill the square {square_name(square)}."
    :early_loop(stitches) => "{name} would close a loop early, with {stitches.size.with_noun("visible stitch", "visible stitches")}."
  }
}

fn why_refused(puzzle: Puzzle, link: Link, refusal: Refusal) -> Text {
  target = puzzle.hidden(link).end.name()
  match refusal {
    :same_hole => "The thread can't come up through the hole that it just went down."
    :too_far(steps) => "{target} is {steps} steps away, and the reach is only {puzzle.reach}."
    :taken => "Another thread already comes up at {target}. Unpick that one first."
    :early_loop([_]) =>
      "That would close a loop too early: the stitch would only lead back to itself."
    :early_loop(stitches) => "That would close a loop too early. The loop in red has only {stitches.size} of the {puzzle.stitches.size} visible stitches."
    :crossed_out => "{link_name(puzzle, link)} is crossed out. To rub the cross out, take the chalk and go over that stitch again."
    :sewn => "{link_name(puzzle, link)} is sewn, and chalk can't cross it out or unpick it. Unpick it with the needle first."
  }
}

fn link_name(puzzle: Puzzle, link: Link) -> Text {
  "{end_name(puzzle, link.from)} to {puzzle.hidden(link).end.name()}"
}

fn end_name(puzzle: Puzzle, stitch: Int) -> Text { puzzle.stitches[stitch].end.name() }

pub fn hole_label(sewing: Sewing, hole: Hole, crossed: [Hole]) -> Text {
  var parts: List<Text> = [hole.name()]
  if sewing.puzzle.stitch_ending_at(hole) is some(stitch) {
    parts.push(match sewing.thread.next[stitch] {
      some(to) => "sewn to {sewing.puzzle.stitches[to].start.name()}"
      none => "bead"
    })

    if sewing.puzzle.given_length(stitch) is some(steps) { parts.push("length {steps}") }
    if not crossed.is_empty() {
      parts.push("crossed out to {crossed.map(ring => ring.name()).join(" and ")}")
    }
  }

  if sewing.has_free_start(hole) { parts.push("ring") }
  if sewing.puzzle.stitch_starting_at(hole) is some(stitch) {
    parts.push("front stitch to {sewing.puzzle.stitches[stitch].end.name()}")
  }

  parts.join(", ")
}

pub fn square_label(sewing: Sewing, square: Square, count: Int) -> Text {
  "Square {square_name(square)}, crossed by {sewing.puzzle.crossings(sewing.thread, square)} of {count}"
}

// A square is named by two opposite corners.
fn square_name(square: Square) -> Text {
  opposite = Hole { column: square.corner.column + 1, row: square.corner.row + 1 }
  "{square.corner.name()}–{opposite.name()}"
}
