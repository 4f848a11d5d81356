import test_tabs { open_tab }
import ./player { line_up, pick_level, play_out, slides_made, standings, title }

with test_tabs

test "a slide that's left for another puzzle is kept, and isn't scored until it's picked again" {
  set_time_limit(120s)
  tab = open_tab("/")
  line_up(tab, 7, -3)
  tab.click("Slide")
  pick_level(tab, "9. Swarm")
  expect title(tab) == "Swarm"
    and tab.is_visible("Puzzle 9 of 12")
    and tab.is_visible("Made in 3 slides")
  expect slides_made(tab).is_empty() and not tab.is_disabled("Slide")
  expect standings(tab).count(text => text == "Not tried") == 12

  pick_level(tab, "1. First Pass")
  expect slides_made(tab).size == 1 and standings(tab)[0] == "Gold"
}

test "picking the level that's already open keeps its slides" {
  set_time_limit(120s)
  tab = open_tab("/")
  play_out(tab)
  pick_level(tab, "1. First Pass")
  expect slides_made(tab).size == 1
}
