// The order of the thread, with no geometry in it. Visible stitches are known by their numbers, and
// a link is the hidden stitch from the end of one to the start of the next.
import json { Json }
import ./loops { follow }

pub data Link { from: Int, to: Int }
Link is Json

// `stitches` has the loop that a link would have closed, in order, from its `to` to its `from`.
pub data EarlyLoop { stitches: List<Int> }

// `next` has the stitch that follows each one, where that's been decided.
pub type Thread { pub readonly next: List<Int?> }
  claim @next.size >= 2
  claim every from in 0..@next.size {
    if @next[from] is some(to) { 0 <= to < @next.size }
  }
  // No two links lead to the same stitch.
  claim every a in 0..@next.size {
    every b in 0..@next.size { a == b or @next[a] is none or @next[a] != @next[b] }
  }
  // The only loop there can be is one through every stitch.
  claim loops.has_no_early_loop(@next)

pub fn Thread.new(stitch_count: Size) -> Thread {
  require stitch_count >= 2
  claim result.next.size == stitch_count
  claim every to in result.next { to is none }

  Thread { next: List<Int?>.filled(stitch_count, none) }
}

pub fn Thread.has(self, link: Link) -> Bool {
  claim result == (@next.get(link.from) == some(some(link.to)))

  @next[link.from] == some(link.to)
}

pub fn Thread.is_reached(self, stitch: Int) -> Bool {
  claim result == any from in 0..@next.size { @next[from] == some(stitch) }

  @next.has(some(stitch))
}

pub fn Thread.is_complete(self) -> Bool {
  claim result == every from in 0..@next.size { @next[from] is not none }

  @next.all(to => to is not none)
}

pub fn Thread.links(self) -> List<Link> {
  claim every link in result {
    0 <= link.from < @next.size and @next[link.from] == some(link.to)
  }

  claim every from, following in @next {
    if following is some(to) { result.has(Link { from, to }) }
  }

  claim every at in 1..result.size { result[at - 1].from < result[at].from }

  var links = List<Link>()
  for from, following in @next {
    if following is some(to) { links.push(Link { from, to }) }
  }

  links
}

// Whether every link of this thread is in the other too.
pub spec fn Thread.is_part_of(self, whole: Thread) -> Bool {
  @next.size == whole.next.size
    and every from in 0..@next.size { @next[from] is none or @next[from] == whole.next[from] }
}

// The stitches that the thread sews from `first` onward, until it runs out or has sewn them all.
pub fn Thread.onward_from(self, first: Int) -> List<Int> {
  require 0 <= first < @next.size
  claim 1 <= result.size <= @next.size
  claim every at, stitch in result {
    0 <= stitch < @next.size and follow(@next, first, at) == some(stitch)
  }

  claim result.size == @next.size or @next[result[result.size - 1]] is none

  var stitches: List<Int> = [first]
  while stitches.size < @next.size { stitches.push(@next[stitches[stitches.size - 1]] else break) }

  stitches
}

// The stitches that the thread sews on its way to `last`, with that one at the end.
pub fn Thread.leading_to(self, last: Int) -> List<Int> {
  claim 1 <= result.size <= @next.size and result[result.size - 1] == last
  claim every at in 1..result.size { @next.get(result[at - 1]) == some(some(result[at])) }
  claim result.size == @next.size or not @is_reached(result[0])

  var stitches: List<Int> = [last]
  while stitches.size < @next.size { stitches.insert(0, @next.find(some(stitches[0])) else break) }

  stitches
}

// The loop that a link from a loose end would close, if that would leave some stitches out.
pub fn Thread.early_loop(self, link: Link) -> List<Int>? {
  require 0 <= link.from < @next.size and 0 <= link.to < @next.size and @next[link.from] is none
  claim (result is none)
    == every links in 0..@next.size - 1 { follow(@next, link.to, links) != some(link.from) }

  // The whole loop is given, and nothing else.
  claim if result is some(stitches) { @is_early_loop(stitches, link) }

  stitches = @onward_from(link.to)
  last = stitches[stitches.size - 1]
  prove every links in stitches.size..@next.size { follow(@next, link.to, links) is none }

  if last == link.from and stitches.size < @next.size { stitches } else { none }
}

// Whether these stitches run unbroken from the link's `to` to its `from`, and leave some out.
pub spec fn Thread.is_early_loop(self, stitches: [Int], link: Link) -> Bool {
  1 <= stitches.size < @next.size
    and stitches[0] == link.to
    and stitches[stitches.size - 1] == link.from
    and every at in 1..stitches.size { @next.get(stitches[at - 1]) == some(some(stitches[at])) }
}

pub fn Thread.join(edit self, link: Link) {
  require 0 <= link.from < @next.size and 0 <= link.to < @next.size
  proved require @next[link.from] is none and not @is_reached(link.to)
  claim fails == ((old self).early_loop(link) is not none)
  claim if fails EarlyLoop { stitches } {
    identical(self, old self) and @is_early_loop(stitches, link)
  }

  claim if succeeds { @next == (old @next).with_item_at(link.from, some(link.to)) }

  if @early_loop(link) is some(stitches) { fail EarlyLoop { stitches } }
  proof loops.joining_makes_no_loop(@next, link.from, link.to)
  @next[link.from] = link.to
}

// Takes out the link that follows a stitch, if it has one.
pub fn Thread.cut(edit self, from: Int) {
  require 0 <= from < @next.size
  claim @next == (old @next).with_item_at(from, none)

  proof loops.cutting_makes_no_loop(@next, from)
  @next[from] = none
}

// The order in which a complete thread sews the stitches, starting with stitch 0.
pub fn Thread.order(self) -> List<Int> {
  require @is_complete()

  // Every stitch is sewn exactly once.
  claim result.size == @next.size and result.all_distinct(stitch => stitch)
  claim every stitch in 0..@next.size { result.has(stitch) }

  // Each leads to the next, and the last leads back to the first.
  claim every at in 1..result.size { @next[result[at - 1]] == some(result[at]) }
  claim @next[result[result.size - 1]] == some(result[0])

  order = @onward_from(0)

  // A stitch that came twice would make an early loop, so there's room for each just once.
  prove every later in 0..order.size {
    every earlier in 0..later { order[earlier] != order[later] }
  } by {
    // The walk between the two would be that loop.
    loops.follow_on(@next, 0, earlier, order[earlier], later - earlier)
  }

  proof pigeonhole_in_range(order, stitch => stitch, 0, @next.size)

  // Every stitch but the first is reached already, so the last link can only lead to that one.
  spec last = order[order.size - 1]
  prove every at in 1..order.size { @next[last] != some(order[at]) }
  order
}
