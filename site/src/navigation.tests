import test_tabs { open_tab }
import ./catalog { levels }
import ./player { gate_and_aim, notice, pick_level, play, standings, title }

with test_tabs

test "every level can be won with the page's controls, and leads to the next" {
  set_time_limit(120s)
  tab = open_tab("/")
  for index, level in levels {
    expect title(tab) == level.title
    play(tab, level.recording)
    expect notice(tab).starts_with("Every needle matches, in {index / 4 + 1} slide")
    if index < 11 { tab.click("Next puzzle") }
  }

  expect not tab.is_visible("Next puzzle")
  expect standings(tab).count(text => text == "Gold") == 12
}

test "the next puzzle is the one that follows, and after the last it's one that was skipped" {
  set_time_limit(120s)
  (index, next) = each((1, "Stir the Hive"), (11, "First Pass"))
  tab = open_tab("/")
  pick_level(tab, "{index + 1}. {levels[index].title}")
  play(tab, levels[index].recording)
  tab.click("Next puzzle")
  expect title(tab) == next and gate_and_aim(tab) == ["6 o'clock", "straight"]
}
