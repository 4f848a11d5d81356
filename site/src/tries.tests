import test_tabs { BrowserTab, open_blank_tab, open_tab, wait }
import ./player {
  award, click_slowly, hints, line_up, line_up_slide, notice, pick_level, play, play_out,
  slides_made, solve_first_puzzle, standings, tally, title,
}
import ./slide { Slide }

with test_tabs

fn shown(tab: BrowserTab) -> Text { "{title(tab)}, {slides_made(tab).size} made, {tally(tab)}" }

fn begin_riptide(tab: BrowserTab) {
  pick_level(tab, "10. Riptide")
  expect shown(tab) == "Riptide, 0 made, 21 of 59 match"
  line_up(tab, 1, -9, spin: "Counterclockwise")
  play_out(tab)
}

test "a try outlasts a reload and a look at another puzzle, and so does an undo" {
  set_time_limit(120s)
  tab = open_tab("/")
  begin_riptide(tab)
  line_up(tab, 8, -4, pace: "Brisk")
  play_out(tab)
  tab.click("Hint")
  tab.reload()
  expect shown(tab) == "Riptide, 2 made, 30 of 59 match"
  expect slides_made(tab)
    == ["1 o'clock, 45° left, gentle, counterclockwise", "8 o'clock, 20° left, brisk, clockwise"]
  expect hints(tab) == ["Hint: start from 1 o'clock"]

  tab.click("Undo")
  tab.reload()
  expect shown(tab) == "Riptide, 1 made, 19 of 59 match"
  pick_level(tab, "2. Millrace")
  expect shown(tab) == "Millrace, 0 made, 24 of 60 match"
  pick_level(tab, "10. Riptide")
  expect shown(tab) == "Riptide, 1 made, 19 of 59 match"
}

test "a winning slide that's cut short comes back settled and scored, and then isn't kept" {
  set_time_limit(120s)
  tab = open_tab("/")
  tab.set_frame_rate(4)
  tab.click("Hint")
  line_up(tab, 7, -3)
  tab.click("Slide")
  wait(1s)
  expect notice(tab) == "The magnet is on the glass."
  tab.reload()
  expect shown(tab) == "First Pass, 1 made, 59 of 59 match" and standings(tab)[0] == "Silver"

  tab.reload()
  expect title(tab) == "Millrace"
  pick_level(tab, "1. First Pass")
  expect shown(tab) == "First Pass, 0 made, 19 of 59 match" and hints(tab).is_empty()
}

test "Back returns to a friend's link and its try, which no level on that table shares" {
  set_time_limit(120s)
  tab = open_tab("/?puzzle=rings-344-579")
  expect tally(tab) == "32 of 60 match"
  line_up(tab, 3, -3)
  play_out(tab)
  expect tally(tab) == "46 of 60 match"
  pick_level(tab, "2. Millrace")
  expect shown(tab) == "Millrace, 0 made, 24 of 60 match"
  pick_level(tab, "10. Riptide")
  tab.back()
  expect shown(tab) == "A friend's puzzle, 1 made, 46 of 60 match"
  tab.reload()
  expect shown(tab) == "A friend's puzzle, 1 made, 46 of 60 match"
  expect standings(tab) == List.filled(12, "Not tried")
}

test "a link's win that's taken back is a try again, hints and all, and one that stands opens bare" {
  set_time_limit(120s)
  second = Slide { gate: 1, aim: 2, pace: :brisk, spin: :counterclockwise }
  tab = open_tab("/?puzzle=rings-344-579")
  tab.click("Hint")
  play(tab, [Slide { gate: 3, aim: -3 }, second])
  expect tally(tab) == "60 of 60 match" and award(tab).is_empty()
  tab.click("Undo")
  tab.reload()
  expect shown(tab) == "A friend's puzzle, 1 made, 46 of 60 match"
  expect hints(tab) == ["Hint: start from 3 o'clock"]

  tab.set_frame_rate(4)
  line_up_slide(tab, second)
  tab.click("Slide")
  wait(15s)
  tab.reload()
  expect shown(tab) == "A friend's puzzle, 0 made, 32 of 60 match" and hints(tab).is_empty()
}

test "tabs on different puzzles each keep their try" {
  set_time_limit(120s)
  (tab, other) = (open_tab("/"), open_tab("/"))
  play_out(tab)
  begin_riptide(other)
  tab.close()
  other.close()

  later = open_tab("/")
  expect shown(later) == "Riptide, 1 made, 19 of 59 match"
  pick_level(later, "1. First Pass")
  expect shown(later) == "First Pass, 1 made, 20 of 59 match"
}

test "the link that's kept is the last with a slide or a hint, whatever is undone or won elsewhere" {
  set_time_limit(120s)
  (tab, other) = (open_tab("/?puzzle=furrows-360"), open_tab("/?puzzle=rings-344-579"))
  line_up(tab, 7, -3)
  tab.click("Slide")
  other.click("Hint")
  tab.click("Skip ahead")
  tab.click("Undo")
  tab.reload()
  other.reload()
  expect hints(other) == ["Hint: start from 3 o'clock"]

  play_out(tab)
  other.reload()
  expect hints(other).is_empty()
  tab.reload()
  expect shown(tab) == "A friend's puzzle, 1 made, 20 of 59 match"
}

test "on one puzzle, the latest change is kept, and looking on, settling or leaving isn't one" {
  set_time_limit(120s)
  (tab, other) = (open_tab("/"), open_tab("/"))
  tab.click("Slide")
  for label in ["Hint", "Slide", "Undo"] { other.click(label) }
  tab.click("Skip ahead")
  pick_level(tab, "2. Millrace")
  pick_level(tab, "1. First Pass")
  expect slides_made(tab).is_empty() and hints(tab).size == 1

  // The other tab has no slide to undo.
  play_out(tab)
  other.press("z")
  other.reload()
  expect shown(other) == "First Pass, 1 made, 20 of 59 match"
}

test "a hint in another tab leaves the saved slides alone, and never shortens the saved hints" {
  set_time_limit(120s)
  (tab, other) = (open_tab("/?day=2027-02-27"), open_tab("/?day=2027-02-27"))
  play(tab, [Slide { gate: 6 }, Slide { gate: 3, aim: 2 }])
  other.click("Hint")
  expect shown(other) == "27 February 2027, 0 made, 11 of 59 match"
  expect hints(other) == ["Hint: start from 1 o'clock"]
  tab.reload()
  expect shown(tab) == "27 February 2027, 2 made, 14 of 59 match" and hints(tab) == hints(other)

  for it in [tab, tab, other] { click_slowly(it, "Hint") }
  tab.reload()
  expect slides_made(tab).size == 2 and hints(tab).size == 3 and hints(other).size == 2

  play_out(other)
  tab.reload()
  expect shown(tab) == "27 February 2027, 1 made, 15 of 59 match"
}

test "a try that's started over keeps its hints, and earns no score" {
  tab = open_tab("/")
  tab.click("Hint")
  tab.click("Slide")
  tab.click("Start over")
  tab.reload()
  expect slides_made(tab).is_empty() and hints(tab).size == 1
  expect tab.stored(:local, "progress") is none
}

test "a reload comes back to the level that was played last, though another was opened since" {
  set_time_limit(120s)
  (tab, other) = (open_tab("/"), open_tab("/"))
  pick_level(other, "2. Millrace")
  play_out(tab)
  tab.reload()
  expect shown(tab) == "First Pass, 1 made, 20 of 59 match"
}

// This is a try on First Pass, as the page saves it.
fn saved_try(slides: Str, hints_taken: Int = 0) -> Text {
  puzzle = `"layout":"furrows","recording":[{"gate":7,"aim":-3}]`
  "\{{puzzle},\"slides\":[{slides}],\"hints_taken\":{hints_taken}}"
}

test "a saved try that can't be read, or is another puzzle's, is ignored and costs nothing else" {
  set_time_limit(120s)
  slide = `{"gate":6}`
  (text, count) = each(
    (saved_try(slide), 1),
    (saved_try(slide).first_bytes(30), 0),
    (saved_try([slide, slide, slide, slide].join(",")), 0),
    (saved_try(`{"gate":13}`), 0),
    (saved_try(slide, hints_taken: -1), 0),
    (saved_try(slide).replace("furrows", "rings"), 0),
    (saved_try(slide).replace("-3", "-4"), 0),
  )

  // The score and the pattern are as the page saved them before it kept tries.
  tab = open_tab("/?puzzle=rings-344")
  tab.store(:local, "progress", `{"bests":{"Millrace":{"matches":60,"total":60}}}`)
  tab.store(:local, "patterns", `{"slides":{"furrows":[{"gate":1},{"gate":2}]}}`)
  tab.store(:local, "last_level", "?")
  tab.store(:local, "try/First Pass", text)
  tab.click("Hint")
  tab.visit("/")
  expect title(tab) == "First Pass" and slides_made(tab).size == count

  solve_first_puzzle(tab)
  expect (tab.stored(:local, "progress") else "").contains(`"Millrace":{"matches":60,"total":60}`)
  tab.click("Free play")
  expect slides_made(tab).size == 2
  tab.visit("/?puzzle=rings-344")
  expect hints(tab).size == 1
}

test "with storage full, the player is told once, and a try lasts until another tab saves a later one" {
  set_time_limit(120s)
  tab = open_blank_tab()
  tab.set_storage_full(true)
  tab.visit("/")
  expect not tab.screen().contains("save")
  tab.click("Hint")
  play_out(tab)
  expect tab.screen().split_text("This browser won't save your try").list().size == 2
  pick_level(tab, "2. Millrace")
  pick_level(tab, "1. First Pass")
  expect shown(tab) == "First Pass, 1 made, 20 of 59 match" and hints(tab).size == 1

  pick_level(tab, "2. Millrace")
  tab.set_storage_full(false)
  tab.store(:local, "try/First Pass", saved_try(`{"gate":1},{"gate":2}`))
  pick_level(tab, "1. First Pass")
  expect slides_made(tab).size == 2
}
