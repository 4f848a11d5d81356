import test_tabs { BoundingBox, BrowserTab, css, open_blank_tab, wait }
import ./player { line_up, notice, play_out, tally }

with test_tabs

const phones = [(390, 664), (390, 800), (844, 390)]

data Phone { tab: BrowserTab, width: F64, height: F64, table: BoundingBox }

fn open_phone(address: Str, size: (Int, Int), has_touch: Bool) -> Phone {
  tab = open_blank_tab()
  if has_touch { tab.add_touch_screen() }
  tab.resize(size.0, size.1)
  tab.visit(address)
  tab.set_frame_rate(4)
  Phone { tab, width: F64(size.0), height: F64(size.1), table: tab.bounding_box(css(".tabletop")) }
}

// Keys scroll nothing, as a click on a control that's out of view would.
fn Phone.press(self, letters: Str) {
  for letter in letters.chars { @tab.press("{letter}") }
}

fn Phone.expect_all_in_view(self) {
  needed = [
    ".tabletop",
    ".picture",
    ".tally",
    ".message, .notice button",
    ".name",
    ".segmented button",
  ].map(it => css(it)) + ["Slide", "Undo"]
  anything = @tab.bounding_boxes(
    css("h1, h2, p, li, label, input, button, .name, .setting, .tabletop, .picture")
  )
  for target in needed {
    for box in @tab.bounding_boxes(target) {
      is_in_view = box.x >= 0.0
        and box.y >= 0.0
        and box.x + box.width <= @width
        and box.y + box.height <= @height
      expect (target, is_in_view) == (target, true)

      // It overlaps itself, and nothing else.
      expect (target, anything.count(other => other.overlaps(box))) == (target, 1)
    }
  }

  // The rail's outer edge is a hundredth short of the drawing's.
  expect @tab.bounding_box(css(".tabletop")) == @table and @table.width * 0.99 >= 300.0
  expect not @tab.overflows_horizontally(css("html, .notice, .segmented button, .actions"))
}

test "on a phone, all that a puzzle needs is in view, from before a miss until after a win" {
  set_time_limit(120s)
  phone = open_phone("/", each(phones), each(false, true))
  phone.expect_all_in_view()

  phone.press("s")
  while notice(phone.tab) != "The needles are settling." { wait(1s) }
  phone.expect_all_in_view()

  phone.press("f")
  expect tally(phone.tab) == "20 of 59 match"
  phone.expect_all_in_view()

  phone.press("zeaaasf")
  expect phone.tab.is_visible("Next puzzle")
  phone.expect_all_in_view()
}

// Each is an address, and then the keys that lead to each advice in turn.
const tours: List<(Text, List<(Text, Text)>)> = [
  ("/", [("eaaaw", "That follows part"), ("wrsf", "That was the right course")]),
  ("/?puzzle=rings-512", [("eeew", "That course fits the scuffs, but")]),
  (
    "/?puzzle=rings-344-579",
    [
      ("", "Match the picture"),
      ("qqqaaa", "That course fits the scuffs."),
      ("s", "The magnet is on the glass"),
      ("fq", "So far"),
      ("qdddddwsf", "Slide 2 followed a track"),
      ("zwsf", "Slide 2 wasn't one"),
      ("sf", "That's all three"),
      ("zzwrsf", "Every needle matches"),
    ],
  ),
]

test "whatever the advice, nothing is covered or out of view, and the table stays put" {
  set_time_limit(120s)
  (address, steps) = each(tours)
  phone = open_phone(address, each(phones), true)
  for (letters, advice) in steps {
    phone.press(letters)
    expect notice(phone.tab).starts_with(advice)
    phone.expect_all_in_view()
  }
}

test "on a phone, the other controls can be reached, and nothing scrolls sideways" {
  set_time_limit(120s)
  tab = open_phone("/", each(phones[..] + [(320, 568), (667, 375)]), true).tab
  line_up(tab, 3, -3, spin: "Counterclockwise")
  tab.click("Hint")
  expect not tab.overflows_horizontally(css("html"))
  tab.click("Free play")
  play_out(tab)
  tab.click("Copy link")
  tab.click("Start over")
  expect not tab.overflows_horizontally(css("html"))
}
