// Picks the most useful thing to tell a player who's stuck.
import ./board { Board }
import ./deduction {
  Deduction, Obstacle, deductions, is_first_reason, is_forbidden, is_in_reach, links_in_reach,
  obstacle,
}
import ./sewing { Sewing }
import ./soundness { finishes }
import ./thread { Link, Thread }

// A stitch that a hint rules out.
pub data Rival { link: Link, obstacle: Obstacle }

pub type Hint =
  | mistake(Link)
  | wrong_cross(Link)
  | forced(deduction: Deduction, rivals: List<Rival>)

// How hard an obstacle is to see.
pub table effort(of: Obstacle) -> Int {
  :wrong_length(_, _) => 1
  :full_square(_)     => 3
  :early_loop(_)      => 5
}

// Nothing can be deduced from a wrong stitch, so a mistake comes first. Next is a cross that would
// stop the needle on its way to the answer. Chalk has no other say in a hint.
pub fn hint_for(board: Board, answer: Thread) -> Hint? {
  require answer.next.size == board.sewing.thread.next.size
  spec sewing = board.sewing

  // A mistake is pointed out whenever there is one, and a right stitch is never called wrong.
  claim (result is some(:mistake(_))) == not sewing.thread.is_part_of(answer)
  claim if result is some(:mistake(link)) { sewing.thread.has(link) and not answer.has(link) }

  // So is a cross on the answer, once there's no mistake, and a right cross is never called wrong.
  claim (result is some(:wrong_cross(_)))
    == (sewing.thread.is_part_of(answer) and any link in board.crosses { answer.has(link) })
  claim if result is some(:wrong_cross(link)) { board.crosses.has(link) and answer.has(link) }
  claim result is some(:mistake(_) | :wrong_cross(_)) or result == easiest_step(sewing)

  if board.sewing.thread.links().first_where(link => not answer.has(link)) is some(link) {
    return Hint.mistake(link)
  }

  if board.crosses.first_where(link => answer.has(link)) is some(link) {
    return Hint.wrong_cross(link)
  }

  easiest_step(board.sewing)
}

// The deduction that takes the least thought.
fn easiest_step(sewing: Sewing) -> Hint? {
  // A stitch that's suggested starts from a loose end, and is in every answer that's still open.
  claim if result is some(:forced(deduction, _)) {
    is_in_reach(sewing, deduction.link) and every solved: Sewing {
      if finishes(solved, sewing) { solved.thread.has(deduction.link) }
    }
  }

  // Its rivals are just the stitches that it rules out, each with the first reason that's true.
  claim if result is some(:forced(deduction, rivals)) { are_rivals_of(sewing, deduction, rivals) }

  easiest =
    try deductions(sewing).min_by(it => rivals_of(sewing, it).sum(rival => effort(rival.obstacle)))
  prove every solved: Sewing {
    if finishes(solved, sewing) { solved.thread.has(easiest.link) }
  } by {
    soundness.deductions_are_right(sewing, solved)
  }

  // Show why takes them in the order of their names.
  rivals = rivals_of(sewing, easiest).sorted_by(rival => {
    hidden = sewing.puzzle.hidden(rival.link)
    (hidden.start.column, hidden.start.row, hidden.end.column, hidden.end.row)
  })

  Hint.forced(easiest, rivals)
}

spec fn are_rivals_of(sewing: Sewing, deduction: Deduction, rivals: [Rival]) -> Bool {
  (every rival in rivals {
    is_rival(sewing, deduction, rival.link) and is_first_reason(sewing, rival.link, rival.obstacle)
  })
    and every link: Link {
      if is_rival(sewing, deduction, link) {
        any rival in rivals { rival.link == link }
      }
    }
}

spec fn is_rival(sewing: Sewing, deduction: Deduction, link: Link) -> Bool {
  is_in_reach(sewing, link) and is_forbidden(sewing, link) and match deduction.reason {
    :only_way_out => link.from == deduction.link.from
    :only_way_in => link.to == deduction.link.to
    :square_needs_it(square) => sewing.puzzle.hidden(link).crosses(square)
  }
}

// The links that would compete with the deduced one, if nothing were in their way.
fn rivals_of(sewing: Sewing, deduction: Deduction) -> List<Rival> {
  claim are_rivals_of(sewing, deduction, result)

  competing = links_in_reach(sewing).filter(link => match deduction.reason {
    :only_way_out => link.from == deduction.link.from
    :only_way_in => link.to == deduction.link.to
    :square_needs_it(square) => sewing.puzzle.hidden(link).crosses(square)
  })

  competing.filter_map(link => Rival { link, obstacle: try obstacle(sewing, link) })
}

// Chalk them never crosses out a stitch of the answer, and no cross stops Sew it for me.
pub proof fn hints_do_no_harm(board: Board, answer: Sewing) {
  require answer.puzzle == board.sewing.puzzle and answer.is_solved()
  claim if hint_for(board, answer.thread) is some(:forced(deduction, rivals)) {
    answer.thread.has(deduction.link)
      and not board.crosses.has(deduction.link)
      and every rival in rivals { not answer.thread.has(rival.link) }
  }

  if hint_for(board, answer.thread) is some(:forced(_, rivals)) {
    prove every rival in rivals { not answer.thread.has(rival.link) } by {
      if answer.thread.has(rival.link) {
        soundness.answer_is_not_forbidden(board.sewing, answer, rival.link)
      }
    }
  }
}
