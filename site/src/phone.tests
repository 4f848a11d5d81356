import test_tabs { BoundingBox, BrowserTab, css, open_blank_tab, wait }
import ./player { notice, tally }

with test_tabs

const phones = [(390, 664), (390, 800), (844, 390)]

data Phone { tab: BrowserTab, width: F64, height: F64, table: BoundingBox }

fn open_phone(address: Str, size: (Int, Int), has_touch: Bool) -> Phone {
  tab = open_blank_tab()
  if has_touch { tab.add_touch_screen() }
  tab.resize(size.0, size.1)
  tab.visit(address)
  tab.set_frame_rate(4)
  Phone { tab, width: F64(size.0), height: F64(size.1), table: tab.bounding_box(css(".tabletop")) }
}

// Keys scroll nothing, as a click on a control that's out of view would.
fn Phone.press(self, letters: Str) {
  for letter in letters.chars { @tab.press("{letter}") }
}

fn Phone.expect_all_in_view(self) {
  needed = [
    ".tabletop",
    ".picture",
    ".tally",
    ".message, .notice button",
    ".name",
    ".segmented button",
  ].map(it => css(it)) + ["Slide", "Undo"]
  anything = @tab.bounding_boxes(
    css("h1, h2, p, li, label, input, button, .name, .setting, .tabletop, .picture")
  )
  for target in needed {
    for box in @tab.bounding_boxes(target) {
      is_in_view = box.x >= 0.0
        and box.y >= 0.0
        and box.x + box.width <= @width
        and box.y + box.height <= @height
      expect (target, is_in_view) == (target, true)

      // It overlaps itself, and nothing else.
      expect (target, anything.count(other => other.overlaps(box))) == (target, 1)
    }
  }

  // The rail's outer edge is a hundredth short of the drawing's.
  expect @tab.bounding_box(css(".tabletop")) == @table and @table.width * 0.99 >= 300.0
  expect not @tab.overflows_horizontally(css("html, .notice, .segmented button, .actions"))
}

test "on a phone, all that a puzzle needs is in view, from before a miss until after a win" {
  set_time_limit(120s)
  phone = open_phone("/", each(phones), each(false, true))
  phone.expect_all_in_view()

  phone.press("s")
  while notice(phone.tab) != "The needles are settling." { wait(1s) }
  phone.expect_all_in_view()

  phone.press("f")
  expect tally(phone.tab) == "20 of 59 match"
  phone.expect_all_in_view()

  phone.press("zeaaasf")
  expect phone.tab.is_visible("Next puzzle")
  phone.expect_all_in_view()
}
