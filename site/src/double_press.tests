import test_tabs { BrowserTab, css, open_tab, wait }
import ./medals { Medal, medal_for }
import ./player {
  Device, award, first_pass_answer, gate_and_aim, hint_cost, hints, keys_to, notice, open_on,
  pace_and_spin, press_keys, showing_cost, slides_made, solve_first_puzzle, tally, title,
}

with test_tabs

// This is a little left of the target's middle, where a press would move either slider.
fn point_on(tab: BrowserTab, target: Str) -> (F64, F64) {
  box = tab.bounding_box(target)
  (box.x + box.width * 0.3, box.y + box.height / 2.0)
}

// A step needs a target, which is the dialog if one is open, and a point from its corner.
fn locate(tab: BrowserTab, x: F64, y: F64) -> (Text, F64, F64) {
  target = if tab.count(css("dialog")) == 0 { css("html") } else { css("dialog") }
  box = tab.bounding_box(target)
  (target, x - box.x, y - box.y)
}

fn tap_at(tab: BrowserTab, x: F64, y: F64) {
  (target, across, down) = locate(tab, x, y)
  tab.finger_down(target, across, down)
  tab.finger_up()
}

fn click_at(tab: BrowserTab, x: F64, y: F64) {
  (target, across, down) = locate(tab, x, y)
  tab.point_at(target, across, down)
  tab.pointer_down()
  tab.pointer_up()
}

test "whatever lies under a dialog, a double click or tap that closes the dialog leaves it alone" {
  set_time_limit(5m)
  (opener, is_touch) = (each("Puzzles", "How to play"), each(false, true))
  tab = open_tab("/")

  // In a wide window the tiles cover the table, and in a narrower one they cover the controls too.
  tab.resize(each(1280, 1100), 800)
  for target in [
    css(".tabletop"),
    css(".gate", text: "9"),
    "Gate",
    "Aim",
    "Brisk",
    "Slide",
    "Hint",
  ] {
    (x, y) = point_on(tab, target)
    tab.click(opener)
    wait(1s)

    // A finger doesn't come down twice in just the same place.
    if is_touch {
      tap_at(tab, x, y)
      wait(200ms)
      tap_at(tab, x + 8.0, y + 5.0)
    } else {
      (dialog, across, down) = locate(tab, x, y)
      tab.point_at(dialog, across, down)
      tab.double_click(dialog)
    }

    tab.press("escape")
    wait(1s)
    expect (target, gate_and_aim(tab)) == (target, ["6 o'clock", "straight"])
    expect pace_and_spin(tab) == ["Gentle", "Clockwise"]
    expect slides_made(tab).is_empty() and hints(tab).is_empty()
  }
}

test "after a click on a tile, one that's later or somewhere else does aim" {
  set_time_limit(120s)
  (pause, distance) = each((600ms, 0.0), (0ms, 60.0))
  tab = open_tab("/")
  tab.click("Puzzles")
  (x, y) = point_on(tab, css(".tile", showing: "7. Heliotrope"))
  click_at(tab, x, y)
  wait(pause)
  click_at(tab, x + distance, y)
  expect gate_and_aim(tab)[1].ends_with("° right")
}

test "a double click on a tile opens its puzzle, and does no more" {
  set_time_limit(120s)
  tab = open_tab("/")
  tab.click("Puzzles")
  tab.double_click(css(".tile", showing: "6. Second Plowing"))
  expect title(tab) == "Second Plowing" and gate_and_aim(tab) == ["6 o'clock", "straight"]
  expect pace_and_spin(tab) == ["Gentle", "Clockwise"]
  expect slides_made(tab).is_empty() and hints(tab).is_empty() and tab.is_focused("Puzzles")
}

test "a double click on a day that lies over the table opens it, and doesn't aim" {
  set_time_limit(120s)
  tab = open_tab("/")
  tab.resize(1100, 800)
  tab.click("Puzzles")
  tab.click("Previous month")
  expect tab.bounding_box("22 February 2027").overlaps(tab.bounding_box(css(".tabletop")))
  tab.double_click("22 February 2027")
  expect tab.address() == "/?day=2027-02-22" and gate_and_aim(tab) == ["6 o'clock", "straight"]
}

const devices = [
  Device { width: 1280, height: 800, pointer: :mouse },
  Device { width: 390, height: 664, pointer: :finger },
]

// Presses a control, and then the same spot after each pause, whatever has come to be there.
fn press(tab: BrowserTab, device: Device, target: Str, again_after: [Duration] = []) {
  (x, y) = point_on(tab, target)
  press_at(tab, device, x, y, again_after)
}

fn press_at(tab: BrowserTab, device: Device, x: F64, y: F64, again_after: [Duration]) {
  for pause in [0ms] + again_after {
    wait(pause)
    if device.pointer == :finger { tap_at(tab, x, y) } else { click_at(tab, x, y) }
  }
}

test "a double click or tap on Hint takes one hint, and two that are a second apart take two" {
  set_time_limit(120s)
  device = each(devices)
  tab = open_on(device, "/")
  (pause, hint, cost, medal) = each(
    (150ms, "Hint: start from 7 o'clock", "Next hint: Bronze at best", "Silver"),
    (1s, "Hint: 7 o'clock, 15° left, gentle, clockwise", "", "Bronze"),
  )

  press(tab, device, "Hint", again_after: [pause])
  expect hints(tab) == [hint] and hint_cost(tab) == cost
  solve_first_puzzle(tab)
  expect award(tab) == [medal]
}

test "a double click or tap on Show me starts a showing, and one on Done ends it" {
  set_time_limit(120s)
  device = each(devices)
  tab = open_on(device, "/")
  press(tab, device, "Show me", again_after: [150ms])
  expect notice(tab) == "Showing 1 of 1: 7 o'clock, 15° left, gentle, clockwise"
  wait(1s)
  press(tab, device, "Done", again_after: [150ms])
  expect tally(tab) == "19 of 59 match" and tab.texts(css(".show-me button")) == ["Show me"]
}

// This goes by the most hints that are on record, for the one puzzle that has been played.
fn medal_to_come(tab: BrowserTab, slide_count: Size) -> Medal {
  counts = tab.stored_keys(:local).filter_map(key => key.cut_text("/hints/").1?.to_int())
  medal_for(slide_count, counts.max() else 0)
}

test "whichever button is pressed twice, the medal is what its note said, or else what it was" {
  set_time_limit(5m)
  device = each(devices)
  tab = open_on(device, "/")

  // In each of these, one hint too many would lower the medal.
  (address, slide_count, hint_count, keys) =
    each(("/", 1, 0, ""), ("/", 1, 0, "s"), ("/?day=2027-01-01", 2, 1, "sf"))

  for i in 0..Int.max_value() {
    for key in tab.stored_keys(:local) { tab.store(:local, key, none) }
    tab.visit(address)
    for _ in 0..hint_count { tab.press_in("Hint", "enter") }
    press_keys(tab, keys)

    box = tab.bounding_boxes(css("button:enabled")).get(i) else break
    notes = [("Hint", hint_cost(tab)), ("Show me", showing_cost(tab))]
    note = notes.first_where(it => tab.bounding_box(it.0) == box)?.1 else ""
    promised = Medal.all.first_where(medal => note.contains(medal.label))
      else medal_to_come(tab, slide_count)
    press_at(tab, device, box.x + box.width / 2.0, box.y + box.height / 2.0, [150ms])
    expect (note, medal_to_come(tab, slide_count)) == (note, promised)
  }
}

test "a click or tap counts once it's half a second since the last that did, and a key always does" {
  set_time_limit(120s)
  device = each(devices)
  tab = open_on(device, "/")
  tab.visit("/?day=2027-02-27")
  press(tab, device, "Hint", again_after: [450ms])
  expect hints(tab).size == 1
  wait(100ms)
  press(tab, device, "Hint")
  expect hints(tab).size == 2
  tab.press("enter")
  expect hints(tab).size == 3

  // Neither a key nor a press on another button is a first half.
  tab.press_in("Show me", "space")
  tab.press("enter")
  press(tab, device, "Show me")
  expect tab.is_visible("Done")
}

test "a double click or tap on Done leaves the focus on Next puzzle, as a single one does" {
  set_time_limit(120s)
  device = each(devices)
  tab = open_on(device, "/")
  press_keys(tab, keys_to(first_pass_answer) + "sf")
  press(tab, device, "Show me")
  wait(1s)
  press(tab, device, "Done", again_after: [150ms])
  expect tab.is_focused("Next puzzle")
}
