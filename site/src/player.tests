// What the page tests have in common.
import clock { FakeClock }
import test_tabs { BrowserTab, css, open_blank_tab, wait }
import time { Date }
import ./board { Board }
import ./days
import ./slide { Slide }
import ./svg
import ./vector { Vector }

pub type Pointer = mouse | finger

pub data Device { width: Int, height: Int, pointer: Pointer }

// It draws few frames, so that waiting is cheap.
pub fn open_on(device: Device, address: Str) -> BrowserTab {
  tab = open_blank_tab()
  if device.pointer == :finger { tab.add_touch_screen() }
  tab.resize(device.width, device.height)
  tab.visit(address)
  tab.set_frame_rate(4)
  tab
}

pub fn open_in(zone: Str, address: Str) -> BrowserTab {
  tab = open_blank_tab(browser: zone)
  tab.set_time_zone(zone)
  tab.visit(address)
  tab
}

// This wins First Pass: 7 o'clock, 15° left, gentle and clockwise.
pub const first_pass_answer = Slide { gate: 7, aim: -3 }

pub fn line_up(
  tab: BrowserTab,
  gate: Int,
  aim: Int,
  pace: Str = "Gentle",
  spin: Str = "Clockwise",
) {
  tab.type("Gate", "{gate}")
  tab.type("Aim", "{aim}")
  tab.click(pace)
  tab.click(spin)
}

pub fn line_up_slide(tab: BrowserTab, it: Slide) {
  line_up(tab, it.gate, it.aim, pace: it.pace.label, spin: it.spin.label)
}

// Q and E change the gate, A and D the aim, W the pace and R the spin. S slides, F skips ahead and
// Z undoes. Keys scroll nothing, as a click on a control that's out of view would.
pub fn press_keys(tab: BrowserTab, letters: Str) {
  for letter in letters.chars { tab.press("{letter}") }
}

// The keys that line up a slide. A puzzle opens with 6 o'clock lined up.
pub fn keys_to(next: Slide, from: Slide = Slide { gate: 6 }) -> Text {
  "e".repeat((next.gate - from.gate + 12) % 12)
    + (if next.aim < from.aim { "a" } else { "d" }).repeat((next.aim - from.aim).abs())
    + (if next.pace == from.pace { "" } else { "w" })
    + (if next.spin == from.spin { "" } else { "r" })
}

// Hint, Show me and Done would take a quicker click or tap for the second half of a double one.
pub fn click_slowly(tab: BrowserTab, label: Str, pointer: Pointer = :mouse) {
  wait(600ms)
  if pointer == :finger { tab.tap(label) } else { tab.click(label) }
}

pub fn take_hints(tab: BrowserTab, count: Int, pointer: Pointer = :mouse) {
  for _ in 0..count { click_slowly(tab, "Hint", pointer: pointer) }
}

// Makes the slide that's lined up, and skips to its end.
pub fn play_out(tab: BrowserTab) {
  tab.click("Slide")
  tab.click("Skip ahead")
}

pub fn solve_first_puzzle(tab: BrowserTab) { play(tab, [first_pass_answer]) }

pub fn play(tab: BrowserTab, slides: [Slide]) {
  for it in slides {
    line_up_slide(tab, it)
    play_out(tab)
  }
}

pub fn date_of(text: Str) -> Date { Date.parse(text) else panic("that's no date") }

// The clock begins at 09:00 UTC on this date.
pub fn clock_on(day: Str) -> FakeClock { FakeClock { ms: (date_of(day).start_of_day() + 9h).ms() } }

// Makes the recorded slides of the day that the address names.
pub fn solve_day(tab: BrowserTab) {
  day = date_of(tab.address().strip_prefix("/?day=") else panic("no day is open"))
  play(tab, days.puzzle_for(day).recording)
}

// The lines beside the picture, without the tally.
pub fn heading(tab: BrowserTab) -> Text { tab.texts(css(".goal h2, .goal .muted")).join(" / ") }

pub fn tally(tab: BrowserTab) -> Text { tab.texts(css(".tally")).join("") }

pub fn notice(tab: BrowserTab) -> Text { tab.texts(css(".message")).join("") }

// Each ends with the button that closes it.
pub fn warnings(tab: BrowserTab) -> Text { tab.texts(css(".toast")).join("").replace(" ×", "") }

pub fn gate_and_aim(tab: BrowserTab) -> List<Text> { tab.texts(css(".setting")) }

pub fn pace_and_spin(tab: BrowserTab) -> List<Text> {
  tab.texts(css(`.segmented [aria-pressed="true"]`))
}

pub fn slides_made(tab: BrowserTab) -> List<Text> { tab.texts(css(".slides .used span")) }

pub fn hints(tab: BrowserTab) -> List<Text> { tab.texts(css(".hint")) }

pub fn award(tab: BrowserTab) -> List<Text> { tab.texts(css(".award > *")) }

pub fn hint_cost(tab: BrowserTab) -> Text { tab.texts(css(".cost")).join("") }

pub fn showing_cost(tab: BrowserTab) -> Text { tab.texts(css("#showing-cost")).join("") }

pub fn title(tab: BrowserTab) -> Text { tab.texts(css(".goal h2")).join("") }

pub fn pick_level(tab: BrowserTab, name: Str) {
  tab.click("Puzzles")
  tab.click(css(".tile strong", text: name))
}

pub fn standings(tab: BrowserTab) -> List<Text> {
  tab.click("Puzzles")
  texts = tab.texts(css(".tile small"))
  tab.click("Close")
  texts
}

// The streak, and then each of the month's medals and best scores. Puzzles is left open or closed,
// as it was.
pub fn calendar_shown(tab: BrowserTab) -> List<Text> {
  was_closed = not tab.is_visible(css(".calendar"))
  if was_closed { tab.click("Puzzles") }
  texts = tab.texts(css(".streak, .day small"))
  if was_closed { tab.press("escape") }
  texts
}

pub fn is_today_marked(tab: BrowserTab) -> Bool {
  expect (tab.attribute("Today", "aria-description") == "Not won yet")
    == tab.is_visible(css(".mark"))
  tab.is_visible(css(".mark"))
}

// The way that a shape is turned, going by the "rotate(…)" that ends its transform.
pub fn heading_drawn(tab: BrowserTab, selector: Str) -> Vector {
  transform = tab.attribute(css(selector), "transform") else ""
  degrees = transform.cut_text("rotate(").1?.strip_suffix(")")?.to_float()
  Vector.toward(degrees else panic("the shape isn't turned"))
}

// The way that the needle on each of a board's pivots is drawn, in a drawing such as ".tabletop".
pub fn needles_drawn(tab: BrowserTab, drawing: Str, board: Board) -> List<Vector> {
  expect tab.count(css("{drawing} .needle")) == board.pivots.size
  board.pivots.map(pivot => {
    heading_drawn(tab, "{drawing} .needle[transform^='{svg.move_to(pivot)}']")
  })
}

pub fn points_drawn(tab: BrowserTab, selector: Str) -> List<Text> {
  (tab.attribute(css(selector), "points") else "").words().list().map(point => "{point}")
}
