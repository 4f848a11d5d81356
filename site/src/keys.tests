import test_tabs { BrowserTab, css, open_tab }
import ./player { gate_and_aim, slides_made, tally }

with test_tabs

fn press_each(tab: BrowserTab, letters: Str) {
  for letter in letters.chars { tab.press("{letter}") }
}

test "a puzzle can be played by keys alone, and takes no slide once it's won" {
  tab = open_tab("/")
  press_each(tab, "eaaawrsf")
  expect slides_made(tab) == ["7 o'clock, 15° left, brisk, counterclockwise"]
  press_each(tab, "zwrsfs")
  expect tally(tab) == "59 of 59 match"
}

test "the gate wraps round, and the aim stops at its limit" {
  tab = open_tab("/")
  press_each(tab, "q".repeat(6) + "d".repeat(12))
  expect gate_and_aim(tab) == ["12 o'clock", "50° right"]
  press_each(tab, "e" + "a".repeat(22))
  expect gate_and_aim(tab) == ["1 o'clock", "50° left"]
}

test "keys do nothing while the help is open" {
  tab = open_tab("/")
  tab.click("How to play")
  tab.press("s")
  tab.press("escape")
  expect slides_made(tab).is_empty()
  tab.press("s")
  expect slides_made(tab).size == 1
}

test "sliding by key in the middle of a drag ends the drag" {
  tab = open_tab("/")
  tab.point_at(css(".tabletop"), -5.35, 0.0)
  tab.pointer_down()
  tab.point_at(css(".tabletop"), 0.0, 0.0)
  press_each(tab, "sf")
  tab.pointer_up()
  expect slides_made(tab).size == 1
}

test "after picking a table, S slides, and doesn't pick Shoal" {
  tab = open_tab("/")
  tab.click("Free play")
  tab.type("Table", "Rings")
  tab.press_in("Table", "s")
  expect (tab.value("Table"), slides_made(tab).size) == ("rings", 1)
}

test "the keys play, whichever control has the focus" {
  set_time_limit(120s)
  tab = open_tab("/")
  if each(false, true) { tab.click("Free play") }
  press_each(tab, "sf")

  // This is enough to go round every control.
  for _ in 0..20 {
    tab.press("tab")
    tab.press("d")
    expect gate_and_aim(tab) == ["6 o'clock", "5° right"]
    press_each(tab, "arf")
    expect gate_and_aim(tab) == ["6 o'clock", "straight"] and slides_made(tab).size == 1
  }
}
