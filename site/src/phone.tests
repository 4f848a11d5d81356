import test_tabs { BoundingBox, BrowserTab, css, wait }
import ./days
import ./player {
  Device, Pointer, award, click_slowly, clock_on, date_of, first_pass_answer, heading, hint_cost,
  keys_to, line_up, notice, open_on, play_out, press_keys, take_hints, tally,
}
import ./slide { Slide }
import ./wording { gate_text, slide_text }

with test_tabs

const phones = [
  Device { width: 390, height: 664, pointer: :finger },
  Device { width: 390, height: 800, pointer: :finger },
  Device { width: 844, height: 390, pointer: :finger },
]

// These needn't show everything at once.
const small_phones = [
  Device { width: 320, height: 568, pointer: :finger },
  Device { width: 667, height: 375, pointer: :finger },
]

// The table has to stay where it was when the page opened.
data Phone { device: Device, tab: BrowserTab, table: BoundingBox }

fn Phone.new(device: Device, address: Str) -> Phone {
  tab = open_on(device, address)
  Phone { device, tab, table: tab.bounding_box(css(".tabletop")) }
}

fn Phone.expect_all_in_view(self) {
  needed = [
    ".tabletop",
    ".picture",
    ".tally",
    ".goal h2",
    ".show-me button, #showing-cost:not(:empty)",
    ".message, .notice button, .award",
    ".actions button, .cost:not(:empty), .newest-hint",
    ".name",
    ".segmented button",
  ].map(it => css(it)) + ["Slide", "Undo"]
  anything = @tab.bounding_boxes(
    css("h1, h2, p, li, label, input, button, small, .name, .setting, .tabletop, .picture")
  )
  for target in needed {
    for box in @tab.bounding_boxes(target) {
      is_in_view = box.x >= 0.0
        and box.y >= 0.0
        and box.x + box.width <= F64(@device.width)
        and box.y + box.height <= F64(@device.height)
      expect (target, is_in_view) == (target, true)

      // It overlaps itself, and nothing else.
      expect (target, anything.count(other => other.overlaps(box))) == (target, 1)
    }
  }

  // The rail's outer edge is a hundredth short of the drawing's.
  expect @tab.bounding_box(css(".tabletop")) == @table and @table.width * 0.99 >= 300.0
  expect not @tab.overflows_horizontally(css("html, .notice, .segmented button, .actions"))
}

test "on a phone, all that a puzzle needs is in view, from before a miss until after a win" {
  set_time_limit(120s)
  phone = Phone(Device { ..each(phones), pointer: each(Pointer.all) }, "/")
  phone.expect_all_in_view()

  press_keys(phone.tab, "s")
  while notice(phone.tab) != "The needles are settling." { wait(1s) }
  phone.expect_all_in_view()

  press_keys(phone.tab, "f")
  expect tally(phone.tab) == "20 of 59 match"
  phone.expect_all_in_view()

  press_keys(phone.tab, "z" + keys_to(first_pass_answer) + "sf")
  expect phone.tab.is_visible("Next puzzle")
  phone.expect_all_in_view()
}

// Each is an address, and then the keys that lead to each advice in turn.
const tours: List<(Text, List<(Text, Text)>)> = [
  (
    "/",
    [
      ("eaaaw", "That follows part"),         // The answer's gate and aim, but brisk.
      ("wrsf", "That was the right course"),  // Gentle again, but with the wrong spin.
    ],
  ),

  // It was made straight from 9 o'clock, gently, and this is brisk.
  ("/?puzzle=rings-512", [("eeew", "That course fits the scuffs, but")]),
  (
    "/?puzzle=rings-344-579",
    [
      ("", "Match the picture"),
      ("qqqaaa", "That course fits the scuffs."),  // The first slide is 3 o'clock, 15° left.
      ("s", "The magnet is on the glass"),
      ("fq", "So far"),
      ("qdddddwsf", "Slide 2 followed a track"),  // The second, but with the wrong spin.
      ("zwsf", "Slide 2 wasn't one"),             // Now its pace is wrong too.
      ("sf", "That's all three"),
      ("zzwrsf", "Every needle matches"),  // Both are put right.
    ],
  ),
]

test "whatever the advice, nothing is covered or out of view, and the table stays put" {
  set_time_limit(120s)
  (address, steps) = each(tours)
  phone = Phone(each(phones), address)
  phone.tab.tap("Hint")
  for (letters, advice) in steps {
    press_keys(phone.tab, letters)
    expect notice(phone.tab).starts_with(advice)
    phone.expect_all_in_view()
  }
}

test "on a phone, the other controls can be reached, and nothing scrolls sideways" {
  set_time_limit(120s)
  tab = open_on(each(phones[..] + small_phones), "/")
  line_up(tab, 3, -3, spin: "Counterclockwise")
  tab.click("Hint")
  expect not tab.overflows_horizontally(css("html"))
  tab.click("Free play")
  play_out(tab)
  tab.click("Copy link")
  tab.click("Start over")
  expect not tab.overflows_horizontally(css("html"))
}

test "on a phone, a day stays in view with each hint as it's taken, and then its medal and streak" {
  set_time_limit(5m)
  with Clock = clock_on("2027-09-22") {
    phone = Phone(each(phones), "/")
    tab = phone.tab
    tab.tap("Today")
    expect heading(tab) == "Daily, on Furrows / 22 September 2027 / Made in 2 slides"
    expect hint_cost(tab) != "" and not tab.is_visible(css(".newest-hint"))
    phone.expect_all_in_view()

    [first, second] = days.puzzle_for(date_of("2027-09-22")).recording else panic("it isn't two")
    for hint in [
      "start from {gate_text(first.gate)} (slide 1)",
      "start from {gate_text(second.gate)} (slide 2)",
      "{slide_text(first)} (slide 1)",
      "{slide_text(second)} (slide 2)",
    ] {
      click_slowly(tab, "Hint", pointer: :finger)
      expect tab.texts(css(".newest-hint")) == ["Hint: {hint}"]
      phone.expect_all_in_view()
    }

    for letters in [keys_to(first), "s", "f", keys_to(second, from: first)] {
      press_keys(tab, letters)
      phone.expect_all_in_view()
    }

    press_keys(tab, "sf")
    expect award(tab) == ["Bronze", "Streak: 1 day"] and tab.is_visible("Next puzzle")
    phone.expect_all_in_view()

    tab.tap("Puzzles")
    expect tab.texts(css(".day small")) == ["Bronze"]
    expect not tab.overflows_horizontally(css("html, dialog, .calendar, .days, .day, .medal"))
  }
}

test "the longest hint fits a phone, under the longest advice" {
  set_time_limit(120s)

  // This is 12 o'clock, 50° right, gentle, counterclockwise.
  phone = Phone(each(phones), "/?puzzle=rings-1005-344")
  take_hints(phone.tab, 3, pointer: :finger)
  expect phone.tab.texts(css(".newest-hint"))
    == ["Hint: 12 o'clock, 50° right, gentle, counterclockwise (slide 1)"]
  phone.expect_all_in_view()
}

test "on a phone, Show me and Done are in view with all the rest, and the table stays put" {
  set_time_limit(5m)
  phone = Phone(each(phones), "/?day=2027-02-27")
  tab = phone.tab
  button = tab.bounding_box("Show me")
  take_hints(tab, 6, pointer: :finger)
  phone.expect_all_in_view()

  var plan = Slide { gate: 6 }
  for next in days.puzzle_for(date_of("2027-02-27")).recording {
    press_keys(tab, keys_to(next, from: plan) + "sf")
    plan = next
  }

  phone.expect_all_in_view()
  for (label, advice) in [
    ("Show me", "Showing 1 of 3: 1 o'clock"),
    ("Skip ahead", "Showing 2 of 3: 11 o'clock, 25° left, brisk, counterclockwise"),
    ("Skip ahead", "Showing 3 of 3"),
    ("Skip ahead", "That's how it was made."),
    ("Done", "Every needle matches"),
  ] {
    click_slowly(tab, label, pointer: :finger)
    expect notice(tab).starts_with(advice) and not tab.overflows_horizontally(css(".message"))
    expect tab.bounding_box(css(".show-me button")) == button
    phone.expect_all_in_view()
  }

  expect award(tab) == ["Bronze", "Streak: 0 days"]
}

test "the longest slide can be read on a phone as it's shown, beside the countdown" {
  set_time_limit(120s)
  phone = Phone(each(phones), "/?puzzle=rings-1005-344")
  for label in ["Hint", "Show me"] { phone.tab.tap(label) }
  while phone.tab.count(css(".countdown")) == 0 { wait(1s) }
  expect notice(phone.tab) == "Showing 1 of 2: 12 o'clock, 50° right, gentle, counterclockwise"
  phone.expect_all_in_view()
}
