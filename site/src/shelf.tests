import test_tabs { css }
import ./dragons { Dragon }
import ./playing { open_saved, sew, sewn_count, show_back, status }
import ./weaver { weave }

with test_tabs

test "a solved dragon leads on to the next that sleeps, and the last to a new thread" {
  set_time_limit(120s)
  tab = open_saved(:wyvern, [])
  route = [Dragon.wyvern, :firedrake, :hatchling, :serpent, :elder]
  for at, sleeper in route {
    woven = weave(sleeper, 1)
    hidden = woven.thread.links().map(link => woven.puzzle.hidden(link))
    show_back(tab)
    sew(tab, hidden.map(it => "{it.start.name()} {it.end.name()}"))
    if route.get(at + 1) is some(next) { tab.click("Next: {next.title}") }
  }

  tab.click("Flip to the front")
  expect status(tab).ends_with("All five dragons are awake!")
  tab.click("Hide a new thread")
  tab.reload()
  expect tab.texts(css(".tally h2")) == ["Elder no. 2"] and sewn_count(tab) == 0
  expect tab.count(css(".tick")) == 5
}
