import test_tabs { open_tab }
import ./player { pick_level, play_out, slides_made, solve_first_puzzle }

with test_tabs

test "a pattern outlasts a look at another table, and a reload" {
  tab = open_tab("/")
  tab.click("Free play")
  solve_first_puzzle(tab)
  tab.type("Table", "Rings")
  tab.type("Table", "Furrows")
  expect slides_made(tab) == ["7 o'clock, 15° left, gentle, clockwise"]
  tab.reload()
  tab.click("Free play")
  expect tab.value("Link to your puzzle").ends_with("?puzzle=furrows-360")
}

test "picking the level that's already open keeps its slides" {
  tab = open_tab("/")
  play_out(tab)
  pick_level(tab, "1. First Pass")
  expect slides_made(tab).size == 1
}
