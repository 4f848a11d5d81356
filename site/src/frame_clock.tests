import test_tabs { BrowserTab, open_tab, wait }
import ./player { notice, points_drawn }

with test_tabs

// The wake has a point for each tick that the magnet has glided.
fn ticks_shown(tab: BrowserTab) -> Int { points_drawn(tab, ".wake").size }

test "a second is 60 ticks, on a screen that's slower or faster than that" {
  tab = open_tab("/")
  tab.set_frame_rate(each(50, 144))
  tab.click("Slide")
  wait(100ms)
  before = ticks_shown(tab)
  wait(1s)
  expect 59 <= ticks_shown(tab) - before <= 61
}

test "a slide waits while its tab is hidden, and then goes on" {
  tab = open_tab("/")
  tab.set_frame_rate(10)
  tab.click("Slide")
  wait(1s)
  before = ticks_shown(tab)
  tab.hide()
  wait(1m)
  tab.show()
  wait(1s)

  // The first frame back may make up a quarter of a second.
  expect notice(tab) == "The magnet is on the glass."
  expect 60 <= ticks_shown(tab) - before <= 75
}
