// The puzzle that's in the hoop, and what has been sewn in it.
import ./dragons { Dragon }
import ./layout { Side }
import ./sewing { Sewing }
import ./weaver { weave }

pub var dragon = Dragon.hatchling
pub var side = Side.front

live answer = weave(@dragon, 1)
pub live sewing = Sewing(@answer.puzzle)

pub fn flip() {
  @side = if @side == :front { :back } else { :front }
}
