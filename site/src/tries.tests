import test_tabs { BrowserTab, open_tab, wait }
import ./player {
  hints, line_up, notice, pick_level, play_out, slides_made, solve_first_puzzle, standings, tally,
  title,
}

with test_tabs

fn shown(tab: BrowserTab) -> Text { "{title(tab)}, {slides_made(tab).size} made, {tally(tab)}" }

fn begin_riptide(tab: BrowserTab) {
  pick_level(tab, "10. Riptide")
  expect shown(tab) == "Riptide, 0 made, 21 of 59 match"
  line_up(tab, 1, -9, spin: "Counterclockwise")
  play_out(tab)
}

test "a try outlasts a reload and a look at another puzzle, and so does an undo" {
  set_time_limit(120s)
  tab = open_tab("/")
  begin_riptide(tab)
  line_up(tab, 8, -4, pace: "Brisk")
  play_out(tab)
  tab.click("Hint")
  tab.reload()
  expect shown(tab) == "Riptide, 2 made, 30 of 59 match"
  expect slides_made(tab)
    == ["1 o'clock, 45° left, gentle, counterclockwise", "8 o'clock, 20° left, brisk, clockwise"]
  expect hints(tab) == ["Hint: start from 1 o'clock"]

  tab.click("Undo")
  tab.reload()
  expect shown(tab) == "Riptide, 1 made, 19 of 59 match"
  pick_level(tab, "2. Millrace")
  expect shown(tab) == "Millrace, 0 made, 24 of 60 match"
  pick_level(tab, "10. Riptide")
  expect shown(tab) == "Riptide, 1 made, 19 of 59 match"
}

test "a winning slide that's cut short comes back settled and scored, and then isn't kept" {
  set_time_limit(120s)
  tab = open_tab("/")
  tab.set_frame_rate(4)
  tab.click("Hint")
  line_up(tab, 7, -3)
  tab.click("Slide")
  wait(1s)
  expect notice(tab) == "The magnet is on the glass."
  tab.reload()
  expect shown(tab) == "First Pass, 1 made, 59 of 59 match" and standings(tab)[0] == "Solved"

  tab.reload()
  expect title(tab) == "Millrace"
  pick_level(tab, "1. First Pass")
  expect shown(tab) == "First Pass, 0 made, 19 of 59 match" and hints(tab).is_empty()
}

test "tabs on different puzzles each keep their try" {
  set_time_limit(120s)
  (tab, other) = (open_tab("/"), open_tab("/"))
  play_out(tab)
  begin_riptide(other)
  tab.close()
  other.close()

  later = open_tab("/")
  expect shown(later) == "Riptide, 1 made, 19 of 59 match"
  pick_level(later, "1. First Pass")
  expect shown(later) == "First Pass, 1 made, 20 of 59 match"
}

test "the link that's kept is the last with a slide or a hint, whatever is undone or won elsewhere" {
  set_time_limit(120s)
  (tab, other) = (open_tab("/?puzzle=furrows-360"), open_tab("/?puzzle=rings-344-579"))
  line_up(tab, 7, -3)
  tab.click("Slide")
  other.click("Hint")
  tab.click("Skip ahead")
  tab.click("Undo")
  tab.reload()
  other.reload()
  expect hints(other) == ["Hint: start from 3 o'clock"]

  play_out(tab)
  other.reload()
  expect hints(other).is_empty()
  tab.reload()
  expect shown(tab) == "A friend's puzzle, 1 made, 20 of 59 match"
}
