import test_tabs { open_tab }
import ./player { gate_and_aim, press_keys }

with test_tabs

test "skipping ahead with no slide to skip earns no score" {
  tab = open_tab("/")
  tab.press("f")
  expect tab.stored(:local, "progress") is none
  tab.press("s")
  tab.press("f")
  expect tab.stored(:local, "progress") is not none
}

test "the settings can't be changed while a slide plays out" {
  tab = open_tab("/")
  press_keys(tab, "sefd")
  expect gate_and_aim(tab) == ["6 o'clock", "5° right"]
}
