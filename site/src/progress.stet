// What's kept in the browser between visits.
import json { Json }
import ./dragons { Dragon }
import ./thread { Link }

type PuzzleNumber = Int where it >= 1

// The puzzle itself isn't kept, since its number weaves it again.
pub data Work { number: PuzzleNumber = 1, links: List<Link> = [], was_ever_solved: Bool = false }

// Each dragon's work is under its name.
pub data Progress { works: Map<Text, Work> = Map() }

Work is Json
Progress is Json

pub fn Progress.work_on(self, dragon: Dragon) -> Work { @works.get(dragon.name) else Work {} }
