import test_tabs { BrowserTab, css, open_tab }
import ./player {
  line_up, notice, pick_level, play_out, slides_made, solve_first_puzzle, tally, title,
}

with test_tabs

fn standings(tab: BrowserTab) -> List<Text> {
  tab.click("Puzzles")
  texts = tab.texts(css(".tile small"))
  tab.click("Close")
  texts
}

test "every level can be won with the page's controls, and leads to the next" {
  set_time_limit(120s)
  tab = open_tab("/")
  for index, level in levels {
    expect title(tab) == level.title
    for it in level.recording {
      line_up(tab, it.gate, it.aim, pace: it.pace.label, spin: it.spin.label)
      play_out(tab)
    }

    expect notice(tab).starts_with("Every needle matches, in {index / 4 + 1} slide")
    if index < 11 { tab.click("Next puzzle") }
  }

  expect not tab.is_visible("Next puzzle")
  expect standings(tab).count(text => text == "Solved") == 12
}

test "the best score outlasts a worse try and a reload" {
  set_time_limit(120s)
  tab = open_tab("/")
  play_out(tab)
  expect standings(tab)[..2] == ["Best: {tally(tab).replace(" match", "")}", "Not tried"]

  tab.click("Undo")
  solve_first_puzzle(tab)
  tab.click("Start over")
  line_up(tab, 3, 0)
  play_out(tab)
  tab.reload()
  expect standings(tab)[..2] == ["Solved", "Not tried"]
  expect title(tab) == "Millrace"
}

test "picking a puzzle in the middle of a slide abandons it, unscored" {
  set_time_limit(120s)
  tab = open_tab("/")
  line_up(tab, 7, -3)
  tab.click("Slide")
  pick_level(tab, "9. Swarm")
  expect title(tab) == "Swarm"
    and tab.is_visible("Puzzle 9 of 12")
    and tab.is_visible("Made in 3 slides")
  expect slides_made(tab).is_empty() and not tab.is_disabled("Slide")
  expect standings(tab).count(text => text == "Not tried") == 12
}

test "saved scores that can't be read are ignored" {
  tab = open_tab("/")
  tab.store(:local, "progress", `{"bests": {"First Pass": {"matches": 99, "total": 59}}}`)
  tab.reload()
  expect title(tab) == "First Pass"
}

test "a worse try in a second tab doesn't erase a win in the first" {
  (tab, other) = (open_tab("/"), open_tab("/"))
  other.click("Slide")
  solve_first_puzzle(tab)
  other.click("Skip ahead")
  expect standings(tab)[0] == "Solved" and standings(other)[0] == "Solved"
}
