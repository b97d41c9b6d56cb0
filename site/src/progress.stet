// What's kept in the browser between visits.
import json { Json }
import ./dragons { Dragon }
import ./thread { Link }

type PuzzleNumber = Int where it >= 1

// The puzzle itself isn't kept, since its number weaves it again.
pub data Work {
  number: PuzzleNumber = 1,
  links: List<Link> = [],
  crosses: List<Link> = [],
  was_ever_solved: Bool = false,
}

// Each dragon's work is under its name. It's private, so that there's only one way to change it.
pub type Progress { works: Map<Text, Work> = Map() }

Work is Json
pub Progress is Json

pub fn Progress.new() -> Progress { Progress {} }

pub fn Progress.work_on(self, dragon: Dragon) -> Work { @works.get(dragon.name) else Work {} }

// Takes in a change that the player made to the work that they'd `seen`. It returns false, and
// changes nothing, if another tab has changed that work since.
pub fn Progress.set_unless_overtaken(edit self, dragon: Dragon, seen: Work, changed: Work) -> Bool {
  // The only work that's ever lost is what the player was looking at.
  claim every name, work in old @works {
    @works.get(name) == work or (name == dragon.name and work == seen)
  }

  claim if (old self).work_on(dragon) == seen { result }
  claim if result { @work_on(dragon) == changed } else { identical(self, old self) }

  if @works.get(dragon.name) is some(newest) and newest != seen { return false }
  @works[dragon.name] = changed
  true
}

// One tab's progress, as its player is shown it and as the tab last found it in storage. They
// differ by the moves that couldn't be saved.
pub type Draft { pub readonly shown: Progress, stored: Progress }

pub fn Draft.new(stored: Progress) -> Draft { Draft { shown: stored, stored } }

pub fn Draft.is_saved(self) -> Bool {
  claim result == every dragon: Dragon { @shown.work_on(dragon) == @stored.work_on(dragon) }

  Dragon.all.all(dragon => @shown.work_on(dragon) == @stored.work_on(dragon))
}

// Changes what's shown, which leaves it unsaved until `catch_up` finds it in storage.
pub fn Draft.show_unless_overtaken(edit self, dragon: Dragon, seen: Work, changed: Work) -> Bool {
  claim identical(@stored, old @stored)
  claim result == ((old @shown.works.get(dragon.name) else seen) == seen)
  claim every other: Dragon {
    @shown.work_on(other)
      == (if result and other == dragon { changed } else { old @shown.work_on(other) })
  }

  @shown.set_unless_overtaken(dragon, seen, changed)
}

// Takes in what storage holds now, and puts the unsaved work back on top of it. Returns the dragons
// whose unsaved work is lost, since another tab has saved something else for them.
pub fn Draft.catch_up(edit self, newest: Progress) -> List<Dragon> {
  claim identical(@stored, newest)

  // Work that's new in storage is kept, so that the next write can't wipe it out.
  claim every dragon: Dragon {
    if newest.works.get(dragon.name) is some(theirs) and theirs != old @stored.work_on(dragon) {
      @shown.work_on(dragon) == theirs
    }
  }

  // Unsaved work is kept, or else reported. Only work that's new in storage can take its place.
  claim every dragon: Dragon {
    mine = old @shown.work_on(dragon)
    result.has(dragon) == (mine != old @stored.work_on(dragon) and @shown.work_on(dragon) != mine)
  }

  claim every dragon in result { newest.work_on(dragon) != old @stored.work_on(dragon) }

  // A dragon that had no unsaved work follows storage.
  claim every dragon: Dragon {
    if old @shown.work_on(dragon) == old @stored.work_on(dragon) {
      @shown.work_on(dragon) == newest.work_on(dragon)
    }
  }

  var merged = copy newest, lost = List<Dragon>()
  for at, dragon in Dragon.all {
    invariant every other: Dragon {
      was_unsaved = Int(other) < at and @shown.work_on(other) != @stored.work_on(other)
      if was_unsaved and not lost.has(other) {
        merged.work_on(other) == @shown.work_on(other)
      } else {
        merged.works.get(other.name) == newest.works.get(other.name)
      }
    }

    invariant every other: Dragon {
      lost.has(other)
        == (Int(other) < at
          and @shown.work_on(other) != @stored.work_on(other)
          and newest.works.get(other.name) is some(theirs)
          and theirs != @stored.work_on(other)
          and theirs != @shown.work_on(other))
    }

    (seen, mine) = (@stored.work_on(dragon), @shown.work_on(dragon))
    if mine == seen or mine == newest.work_on(dragon) { continue }
    if not merged.set_unless_overtaken(dragon, seen, mine) { lost.push(dragon) }
  }

  self = Draft { shown: merged, stored: newest }
  lost
}
