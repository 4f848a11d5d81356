import test_tabs { BrowserTab, open_tab, wait }
import ./player { gate_and_aim, notice, points_drawn, press_keys }

with test_tabs

// The wake has a point for each tick that the magnet has glided.
fn ticks_shown(tab: BrowserTab) -> Int { points_drawn(tab, ".wake").size }

test "a second is 60 ticks, on a screen that's slower or faster than that" {
  tab = open_tab("/")
  tab.set_frame_rate(each(50, 144))
  tab.click("Slide")
  wait(100ms)
  before = ticks_shown(tab)
  wait(1s)
  expect 59 <= ticks_shown(tab) - before <= 61
}

test "a slide waits while its tab is hidden, and then goes on" {
  tab = open_tab("/")
  tab.set_frame_rate(10)
  tab.click("Slide")
  wait(1s)
  before = ticks_shown(tab)
  tab.hide()
  wait(1m)
  tab.show()
  wait(1s)

  // The first frame back may make up a quarter of a second.
  expect notice(tab) == "The magnet is on the glass."
  expect 60 <= ticks_shown(tab) - before <= 75
}

test "skipping ahead with no slide to skip earns no score" {
  tab = open_tab("/")
  tab.press("f")
  expect tab.stored(:local, "progress") is none
  tab.press("s")
  tab.press("f")
  expect tab.stored(:local, "progress") is not none
}

test "the settings can't be changed while a slide plays out" {
  tab = open_tab("/")
  press_keys(tab, "sefd")
  expect gate_and_aim(tab) == ["6 o'clock", "5° right"]
}
