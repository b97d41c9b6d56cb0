// The puzzle that's in the hoop, and what has been sewn in it.
import ./dragons { Dragon }
import ./layout { Face, Side }
import ./needle
import ./sewing { Sewing }
import ./thread { Link }
import ./weaver { weave }

pub var dragon = Dragon.hatchling
pub var side = Side.front
var links: List<Link> = []

live answer = weave(@dragon, 1)
pub live sewing = Sewing.restored(@answer.puzzle, @links)
pub live back = Face { size: @dragon.size, side: :back }

pub fn flip() {
  needle.put_down()
  @side = if @side == :front { :back } else { :front }
}

// Fails with a Refusal if the stitch would break a rule.
pub fn sew(link: Link) {
  var changed = copy @sewing
  changed.sew(link)
  keep(changed)
}

pub fn unpick(from: Int) {
  var changed = copy @sewing
  changed.unpick(from)
  keep(changed)
}

fn keep(changed: Sewing) {
  needle.put_down()
  @links = changed.thread.links()
}
