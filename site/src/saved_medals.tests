import test_tabs { BrowserTab, css, open_blank_tab, open_tab }
import ./player {
  award, click_slowly, first_pass_answer, hint_cost, hints, keys_to, pick_level, play, play_out,
  press_keys, showing_cost, solve_day, solve_first_puzzle, standings, take_hints, tally,
}
import ./slide { Slide }

with test_tabs

const millrace = [Slide { gate: 6, aim: 3 }]

test "hints decide a medal, and winning again doesn't change it" {
  set_time_limit(120s)
  tab = open_tab("/")
  take_hints(tab, 1)
  solve_first_puzzle(tab)
  expect award(tab) == ["Silver"]
  tab.click("Next puzzle")
  take_hints(tab, 2)
  play(tab, millrace)
  expect award(tab) == ["Bronze"]

  pick_level(tab, "1. First Pass")
  expect hints(tab).is_empty() and award(tab).is_empty() and hint_cost(tab) == ""
  solve_first_puzzle(tab)
  expect award(tab) == ["Silver"]
  pick_level(tab, "2. Millrace")
  play(tab, millrace)
  tab.reload()
  expect standings(tab)[..3] == ["Silver", "Bronze", "Not tried"]

  // It's the recorded slides that the hints tell of, however few the player needs.
  pick_level(tab, "5. Warp and Weft")
  take_hints(tab, 2)
  play(tab, [Slide { gate: 12, aim: -2 }])
  expect award(tab) == ["Silver"]
}

test "undo is free, and hints after the first win cost nothing" {
  set_time_limit(120s)
  tab = open_tab("/")
  play_out(tab)
  tab.click("Undo")
  solve_first_puzzle(tab)
  tab.click("Undo")
  take_hints(tab, 2)
  solve_first_puzzle(tab)
  expect award(tab) == ["Gold"]
  tab.reload()
  expect standings(tab)[0] == "Gold"
}

test "a note by Hint says when the next would lower the medal, and a link has no medal to lower" {
  tab = open_tab("/?day=2027-01-01")
  for medal in ["Silver", "", "Bronze", ""] {
    expect hint_cost(tab) == if medal == "" { "" } else { "Next hint: {medal} at best" }
    click_slowly(tab, "Hint")
  }

  expect hint_cost(tab) == ""
  tab.visit("/?puzzle=furrows-360")
  expect hint_cost(tab) == ""
  solve_first_puzzle(tab)
  expect tally(tab) == "59 of 59 match" and award(tab).is_empty()
}

test "hints in another tab count, though the try has lost them" {
  set_time_limit(120s)
  (tab, other) = (open_tab("/"), open_tab("/"))
  take_hints(tab, 2)
  expect hint_cost(other) == ""
  play_out(other)
  other.click("Undo")
  other.reload()
  expect hints(other).is_empty()
  solve_first_puzzle(other)
  expect standings(tab)[0] == "Bronze" and standings(other)[0] == "Bronze"
}

test "the same hint in two tabs counts once, and one that's taken during the winning slide counts" {
  set_time_limit(120s)
  (count, medal) = each((1, "Silver"), (2, "Bronze"))
  (tab, other) = (open_tab("/"), open_tab("/"))
  take_hints(tab, 1)
  press_keys(tab, keys_to(first_pass_answer) + "s")
  take_hints(other, count)
  tab.click("Skip ahead")
  expect award(tab) == [medal]
}

const bronze_win = `{"medal":"bronze","scored_on":"2027-02-01"}`

test "a tab that didn't hear of another's hints or win goes by them all the same" {
  (key, text) = each(("medals/First Pass/hints/2", ""), ("medals/First Pass/win", bronze_win))
  tab = open_tab("/")
  tab.store(:local, key, text, is_heard: false)
  solve_first_puzzle(tab)
  expect award(tab) == ["Bronze"] and tab.stored(:local, key) == text
}

// This is what the page saved before there were medals.
fn open_old_browser() -> BrowserTab {
  tab = open_blank_tab()
  tab.store(:local, "progress", `{"bests":{"First Pass":{"matches":59,"total":59}}}`)
  puzzle = `{"layout":"rings","recording":[{"gate":6,"aim":3,"pace":"gentle","spin":"clockwise"}]`
  tab.store(:local, "try/Millrace", puzzle + `,"slides":[],"hints_taken":1}`)
  tab.visit("/")
  tab
}

test "an old win stays Solved until the next earns its medal, and an old try's hints count" {
  set_time_limit(120s)
  tab = open_old_browser()
  expect standings(tab)[0] == "Solved"
  expect hint_cost(tab) == "Next hint: Bronze at best"
  play(tab, millrace)
  pick_level(tab, "1. First Pass")
  solve_first_puzzle(tab)
  expect standings(tab)[..2] == ["Gold", "Silver"]
}

test "hints count that a tab from before there were medals takes, even if their try is replaced" {
  set_time_limit(120s)
  tab = open_old_browser()
  old_try = tab.stored(:local, "try/Millrace") else panic("there's no try")
  tab.store(:local, "try/Millrace", old_try.replace(`"hints_taken":1`, `"hints_taken":2`))
  play_out(tab)
  tab.reload()
  tab.click("Undo")
  play(tab, millrace)
  expect award(tab) == ["Bronze"]
}

test "a saved medal or count that can't be read is ignored, and costs no other" {
  set_time_limit(120s)
  tab = open_blank_tab()
  tab.store(:local, "medals/First Pass/win", each("", bronze_win.replace("bronze", "tin")))
  tab.store(:local, "medals/First Pass/hints/-1", "")
  tab.store(:local, "medals/Millrace/win", bronze_win)
  tab.visit("/")
  solve_first_puzzle(tab)
  tab.reload()
  expect standings(tab)[..2] == ["Gold", "Bronze"]
}

test "with storage full, hints still count, and the player is told that the medal won't last" {
  tab = open_tab("/")
  tab.set_storage_full(true)
  take_hints(tab, 1)
  solve_first_puzzle(tab)
  expect award(tab) == ["Silver"]
  expect tab.has_text(css(".toast"), "This browser won't save your medal")
}

test "even a glimpse of a showing makes the first win Bronze, after a reload or in another tab" {
  set_time_limit(120s)
  address = each("/", "/?day=2027-02-27")
  (tab, other) = (open_tab(address), open_tab(address))
  expect showing_cost(tab) == "Bronze at best" and hint_cost(tab) == "Next hint: Silver at best"
  tab.click("Show me")
  tab.reload()
  for it in [tab, other] {
    expect hints(it).is_empty() and showing_cost(it) == "" and hint_cost(it) == ""
  }

  if address == "/" { solve_first_puzzle(other) } else { solve_day(other) }
  expect award(other)[0] == "Bronze"
}

test "watching costs nothing on a link, on another puzzle, or after the first win" {
  set_time_limit(120s)
  tab = open_tab("/?puzzle=furrows-360")
  expect showing_cost(tab) == ""
  tab.click("Show me")
  pick_level(tab, "2. Millrace")
  click_slowly(tab, "Show me")
  pick_level(tab, "1. First Pass")
  expect showing_cost(tab) == "Bronze at best"
  solve_first_puzzle(tab)
  expect showing_cost(tab) == ""
  for label in ["Show me", "Done", "Undo"] { click_slowly(tab, label) }
  play_out(tab)
  tab.reload()
  expect standings(tab)[..2] == ["Gold", "Not tried"]
}

test "with storage full, a showing still counts, and is saved at the first change that has room" {
  set_time_limit(120s)
  tab = open_tab("/")
  tab.set_storage_full(true)
  tab.click("Show me")
  expect tab.has_text(css(".toast"), "This browser won't save your hints")
  click_slowly(tab, "Done")
  if each(false, true) {
    tab.set_storage_full(false)
    play_out(tab)
    tab.click("Undo")
    tab.reload()
  }

  solve_first_puzzle(tab)
  expect award(tab) == ["Bronze"]
}
