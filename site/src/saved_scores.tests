import test_tabs { open_tab, wait }
import ./player { line_up, pick_level, play_out, solve_first_puzzle, standings, tally, title }

with test_tabs

test "the best score outlasts a worse try and a reload" {
  set_time_limit(120s)
  tab = open_tab("/")
  play_out(tab)
  expect standings(tab)[..2] == ["Best: {tally(tab).replace(" match", "")}", "Not tried"]

  tab.click("Undo")
  solve_first_puzzle(tab)
  tab.click("Start over")
  line_up(tab, 3, 0)
  play_out(tab)
  tab.reload()
  expect standings(tab)[..2] == ["Gold", "Not tried"]
  expect title(tab) == "Millrace"
}

test "saved scores that can't be read are ignored" {
  tab = open_tab("/")
  tab.store(:local, "progress", `{"bests": {"First Pass": {"matches": 99, "total": 59}}}`)
  tab.reload()
  expect title(tab) == "First Pass"
}

test "a worse try in a second tab doesn't erase a win in the first" {
  set_time_limit(120s)
  (tab, other) = (open_tab("/"), open_tab("/"))
  other.click("Slide")
  solve_first_puzzle(tab)
  other.click("Skip ahead")
  expect standings(tab)[0] == "Gold" and standings(other)[0] == "Gold"
}

test "a score is saved once the needles have settled, for its own level alone" {
  set_time_limit(120s)
  tab = open_tab("/")
  tab.set_frame_rate(4)
  pick_level(tab, "2. Millrace")
  line_up(tab, 6, 3)
  tab.click("Slide")
  while tally(tab) == "– of 60 match" {
    expect tab.stored(:local, "progress") is none
    wait(250ms)
  }

  expect tab.stored(:local, "progress") == `{"bests":{"Millrace":{"matches":60,"total":60}}}`
}

test "a win keeps what another tab has just saved, and the next puzzle skips what's solved" {
  set_time_limit(120s)
  tab = open_tab("/")
  elsewhere = `"Millrace":{"matches":60,"total":60},"Stir the Hive":{"matches":53,"total":54}`
  tab.store(:local, "progress", `{"bests":{` + elsewhere + "}}", is_heard: false)
  solve_first_puzzle(tab)
  expect standings(tab)[..4] == ["Gold", "Solved", "Best: 53 of 54", "Not tried"]
  tab.click("Next puzzle")
  expect title(tab) == "Stir the Hive"
}

test "neither a link nor free play earns a score, even with a level's own slide" {
  // This is First Pass: (7 * 12 + 6) * 4.
  tab = open_tab("/?puzzle=furrows-360")
  solve_first_puzzle(tab)
  expect tally(tab) == "59 of 59 match"
  tab.click("Free play")
  solve_first_puzzle(tab)
  expect tab.stored(:local, "progress") is none
}

test "if a score can't be saved, the player is told and can play on" {
  tab = open_tab("/")
  tab.set_storage_full(true)
  solve_first_puzzle(tab)
  expect tab.screen().contains("couldn't be saved")
  tab.click("Next puzzle")
  expect title(tab) == "Millrace"
}

test "a win counts and lasts, even if the saved best is from a table of another size" {
  set_time_limit(120s)
  (best, aim, standing) =
    each((`{"matches":59,"total":60}`, -3, "Gold"), (`{"matches":5,"total":5}`, 0, "Solved"))
  tab = open_tab("/")
  tab.store(:local, "progress", `{"bests":{"First Pass":` + best + "}}")
  line_up(tab, 7, aim)
  play_out(tab)
  expect standings(tab)[0] == standing
  tab.reload()
  expect title(tab) == "Millrace"
}
