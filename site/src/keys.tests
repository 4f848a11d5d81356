import test_tabs { BrowserTab, css, open_tab }
import ./player { gate_and_aim, press_keys, slides_made, tally }

with test_tabs

test "a puzzle can be played by keys alone, and takes no slide once it's won" {
  tab = open_tab("/")

  // This is the course that wins, a gate on and three notches left, at the wrong pace and spin.
  press_keys(tab, "eaaawrsf")
  expect slides_made(tab) == ["7 o'clock, 15° left, brisk, counterclockwise"]

  // Undo lines it up again, and changing both back wins.
  press_keys(tab, "zwrsfs")
  expect tally(tab) == "59 of 59 match"
}

test "the gate wraps round, and the aim stops at its limit" {
  tab = open_tab("/")
  press_keys(tab, "q".repeat(6) + "d".repeat(12))
  expect gate_and_aim(tab) == ["12 o'clock", "50° right"]
  press_keys(tab, "e" + "a".repeat(22))
  expect gate_and_aim(tab) == ["1 o'clock", "50° left"]
}

test "keys do nothing while the help is open" {
  tab = open_tab("/")
  tab.click("How to play")
  tab.press("s")
  tab.press("escape")
  expect slides_made(tab).is_empty()
  tab.press("s")
  expect slides_made(tab).size == 1
}

test "sliding by key in the middle of a drag ends the drag" {
  tab = open_tab("/")
  tab.point_at(css(".tabletop"), -5.35, 0.0)
  tab.pointer_down()
  tab.point_at(css(".tabletop"), 0.0, 0.0)
  press_keys(tab, "sf")
  tab.pointer_up()
  expect slides_made(tab).size == 1
}

test "after picking a table, S slides, and doesn't pick Shoal" {
  tab = open_tab("/")
  tab.click("Free play")
  tab.type("Table", "Rings")
  tab.press_in("Table", "s")
  expect (tab.value("Table"), slides_made(tab).size) == ("rings", 1)
}

test "the keys play, whichever control has the focus" {
  set_time_limit(120s)
  tab = open_tab("/")
  if each(false, true) { tab.click("Free play") }
  press_keys(tab, "sf")

  // This is enough to go round every control.
  for _ in 0..20 {
    tab.press("tab")
    tab.press("d")
    expect gate_and_aim(tab) == ["6 o'clock", "5° right"]
    press_keys(tab, "arf")
    expect gate_and_aim(tab) == ["6 o'clock", "straight"] and slides_made(tab).size == 1
  }
}
