// What the page tests have in common.
import test_tabs { BrowserTab, css }

pub fn line_up(
  tab: BrowserTab,
  gate: Int,
  aim: Int,
  pace: Str = "Gentle",
  spin: Str = "Clockwise",
) {
  tab.type("Gate", "{gate}")
  tab.type("Aim", "{aim}")
  tab.click(pace)
  tab.click(spin)
}

// Makes the slide that's lined up, and skips to its end.
pub fn play_out(tab: BrowserTab) {
  tab.click("Slide")
  tab.click("Skip ahead")
}

pub fn solve_first_puzzle(tab: BrowserTab) {
  line_up(tab, 7, -3)
  play_out(tab)
}

pub fn tally(tab: BrowserTab) -> Text { tab.texts(css(".tally")).join("") }

pub fn notice(tab: BrowserTab) -> Text { tab.texts(css(".message")).join("") }

pub fn gate_and_aim(tab: BrowserTab) -> List<Text> { tab.texts(css(".setting")) }

pub fn slides_made(tab: BrowserTab) -> List<Text> { tab.texts(css(".slides .used span")) }

pub fn title(tab: BrowserTab) -> Text { tab.texts(css(".goal h2")).join("") }

pub fn pick_level(tab: BrowserTab, name: Str) {
  tab.click("Puzzles")
  tab.click(css(".tile strong", text: name))
}
