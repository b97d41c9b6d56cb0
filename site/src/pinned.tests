// A saved game has only its puzzle's number, and links between numbered stitches. So if a test here
// fails, people's games would be spoiled: undo the change, and don't just copy in the new answer.
import codec
import sha256
import test_tabs { css }
import ./dragons { Dragon }
import ./playing { crossed_from, label_of, open_saved, sewn_count }
import ./sewing { Sewing }
import ./thread { Link }
import ./weaver { weave }

// All that a saved game depends on. The stitches' order is part of that, but the clues' isn't.
fn in_full(answer: Sewing) -> List<Text> {
  puzzle = answer.puzzle
  front = puzzle.stitches.map(stitch => "{stitch.start.name()}-{stitch.end.name()}")
  back = answer.thread.links().map(link => "{link.to}")
  clues = puzzle.clues.map(clue => match clue {
    :length(from, steps) => "{from}:{steps}"
    :crossings(square, count) => "{square.corner.name()}x{count}"
  })

  ["reach {puzzle.reach}", front.join(" "), back.join(" "), clues.sorted().join(" ")]
}

fn digest_of(dragon: Dragon, numbers: [Int]) -> Text {
  lines = numbers.flat_map(number => in_full(weave(dragon, number)))
  codec.hex(sha256.sha256(lines.join("\n"))[..8])
}

test "the first puzzle is the one that people have saved" {
  expect in_full(weave(:hatchling, 1)) == [
    "reach 4",
    "A3-C2 C2-F1 F1-E3 E3-E5 E5-F3 F3-I2 I2-H4 H4-I5 I5-F6 F6-G7 G7-I7 I7-G9 G9-D9 D9-B7 B7-C4 "
      + "C4-A4 A4-A3",
    "15 5 4 7 9 2 10 6 12 11 8 13 14 16 0 1 3",
    "10:2 14:3 16:4 1:2 2:2 7:3 A5x1 E4x1 F8x1 G1x1",
  ]
}

table digests(dragon: Dragon) -> (Str, Str) {
  :hatchling => ("b960c26c41d2e459", "6b111cc23d4f09ae")
  :serpent   => ("44b63e168c15c531", "00eb6e9ce2ede743")
  :elder     => ("6e4d316ac2aee377", "eb6d55c4941841f5")
  :wyvern    => ("4cbd34fdcb544a89", "c82db82d483ca147")
  :firedrake => ("f6ff0bdce238d7e9", "126d0c27c59e3075")
}

test "so are each dragon's first twenty, and some much later ones" {
  set_time_limit(120s)
  dragon = each(Dragon.all)
  (first_twenty, later) = digests(dragon)
  expect digest_of(dragon, List.filled_by(20, at => at + 1)) == first_twenty
  expect digest_of(dragon, [100, 257, 1000, 65537, 4294967297]) == later
}

// The tests above run as native code, and the page as JavaScript.
test "the page weaves those same puzzles under saved games" with test_tabs {
  set_time_limit(120s)
  (dragon, number) = (each(Dragon.all), each(2, 4294967297))
  answer = weave(dragon, number)
  tab = open_saved(dragon, answer.thread.links(), number: number)
  expect tab.texts(css(".tally h2")) == ["{dragon.title} no. {number}"]
  expect sewn_count(tab) == answer.puzzle.stitches.size and tab.count(css(".front.awake")) == 1
  expect tab.count(css(".count, .length")) == answer.puzzle.clues.size
}

test "a game that's saved at a number that New puzzle skips still opens" with test_tabs {
  expect in_full(weave(:hatchling, 73))[2..]
    == ["15 5 9 8 7 2 10 6 4 11 12 13 14 16 0 1 3", "0:2 10:4 5:4 6:4 7:3 9:2 E3x1 E5x2 H5x0"]

  (stitch, cross) = (Link { from: 1, to: 5 }, Link { from: 0, to: 2 })
  tab = open_saved(:hatchling, [stitch], number: 73, crosses: [cross])
  expect tab.texts(css(".tally h2")) == ["Hatchling no. 73"]
  expect (tab.count(css(".length")), tab.count(css(".count"))) == (6, 3)
  expect label_of(tab, "F1").contains("sewn to F3") and crossed_from(tab, "C2") == ["F1"]
  tab.click("New puzzle")
  tab.click("Leave it")
  expect tab.texts(css(".tally h2")) == ["Hatchling no. 74"]
}
