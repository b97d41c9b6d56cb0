// What it means for a thread to have no early loop, and the lemmas that thread.stet needs to keep
// it so. Nothing here runs. `next` has the stitch that follows each one, where there is one.

// The stitch that's reached by following some links, or none if the thread runs out first.
pub spec fn follow(next: [Int?], start: Int, links: Int) -> Int? {
  if links <= 0 { return start }
  try next.get(try follow(next, start, links - 1))
}

// The thread never comes back to a stitch in fewer links than there are stitches.
pub spec fn has_no_early_loop(next: [Int?]) -> Bool {
  every start in 0..next.size {
    every links in 1..next.size { follow(next, start, links) != some(start) }
  }
}

// A walk can be taken in two parts.
pub proof fn follow_on(next: [Int?], start: Int, first: Int, middle: Int, second: Int) {
  require first >= 0 and second >= 0 and follow(next, start, first) == some(middle)
  claim follow(next, start, first + second) == follow(next, middle, second)

  if second > 0 { follow_on(next, start, first, middle, second - 1) }
}

// A loop that passes through a stitch is also a loop from that stitch.
proof fn loop_turns(next: [Int?], start: Int, links: Int, fewer: Int, middle: Int) {
  require 0 <= fewer < links
  require follow(next, start, links) == some(start) and follow(next, start, fewer) == some(middle)
  claim follow(next, middle, links) == some(middle)

  follow_on(next, start, links, start, fewer)
  follow_on(next, start, fewer, middle, links)
}

// After the link from `from` is changed, only a loop through `from` could be new.
proof fn only_new_loops_matter(next: [Int?], from: Int, to: Int?) {
  spec changed = next.with_item_at(from, to)

  require 0 <= from < next.size and has_no_early_loop(next)
  require every links in 1..next.size { follow(changed, from, links) != some(from) }

  claim has_no_early_loop(changed)

  prove every start in 0..next.size {
    every links in 1..next.size { follow(changed, start, links) != some(start) }
  } by {
    prove every fewer in 0..links {
      if follow(changed, start, fewer) == some(from)
          and follow(changed, start, links) == some(start) {
        follow(changed, from, links) == some(from)
      }
    } by {
      loop_turns(changed, start, links, fewer, from)
    }
  }
}

pub proof fn cutting_makes_no_loop(next: [Int?], from: Int) {
  require 0 <= from < next.size and has_no_early_loop(next)

  spec changed = next.with_item_at(from, none)
  claim has_no_early_loop(changed)

  prove every links in 1..next.size { follow(changed, from, links) is none }

  only_new_loops_matter(next, from, none)
}

pub proof fn joining_makes_no_loop(next: [Int?], from: Int, to: Int) {
  require 0 <= from < next.size and has_no_early_loop(next)
  require every links in 0..next.size - 1 { follow(next, to, links) != some(from) }

  spec changed = next.with_item_at(from, some(to))
  claim has_no_early_loop(changed)

  prove every links in 1..next.size { follow(changed, from, links) != some(from) } by {
    follow_on(changed, from, 1, to, links - 1)
  }

  only_new_loops_matter(next, from, some(to))
}

// A walk along some of a thread's links is a walk along the whole thread.
proof fn walk_is_kept(part: [Int?], whole: [Int?], start: Int, links: Int) {
  require part.size == whole.size
  require every at in 0..part.size { part[at] is none or part[at] == whole[at] }
  claim follow(part, start, links) is none
    or follow(whole, start, links) == follow(part, start, links)

  if links > 0 { walk_is_kept(part, whole, start, links - 1) }
}

// So if the whole thread has no early loop, adding one of its links to a part closes none.
pub proof fn part_closes_no_loop(part: [Int?], whole: [Int?], from: Int, to: Int) {
  require part.size == whole.size and has_no_early_loop(whole)
  require every at in 0..part.size { part[at] is none or part[at] == whole[at] }
  require 0 <= from < whole.size and whole[from] == some(to)
  claim every links in 0..part.size - 1 { follow(part, to, links) != some(from) }

  prove every links in 0..part.size - 1 { follow(part, to, links) != some(from) } by {
    walk_is_kept(part, whole, to, links)
    follow_on(whole, from, 1, to, links)
  }
}
