// What's kept in the browser between visits.
import json { Json }
import ./dragons { Dragon }
import ./thread { Link }

type PuzzleNumber = Int where it >= 1

// The puzzle itself isn't kept, since its number weaves it again.
pub data Work {
  number: PuzzleNumber = 1,
  links: List<Link> = [],
  crosses: List<Link> = [],
  was_ever_solved: Bool = false,
}

// Each dragon's work is under its name. It's private, so that every save goes through `replace`.
pub type Progress { works: Map<Text, Work> = Map() }

Work is Json
pub Progress is Json

pub fn Progress.new() -> Progress { Progress {} }

pub fn Progress.work_on(self, dragon: Dragon) -> Work { @works.get(dragon.name) else Work {} }

// Saves a change that the player made to the work that they'd `seen`. It returns false, and saves
// nothing, if another tab has changed that work since.
pub fn Progress.replace(edit self, dragon: Dragon, seen: Work, changed: Work) -> Bool {
  // The only work that's ever lost is what the player was looking at.
  claim every name, work in old @works {
    @works.get(name) == work or (name == dragon.name and work == seen)
  }

  claim if (old self).work_on(dragon) == seen { result }
  claim if result { @work_on(dragon) == changed } else { identical(self, old self) }

  if @works.get(dragon.name) is some(newest) and newest != seen { return false }
  @works[dragon.name] = changed
  true
}
