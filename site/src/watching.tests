// Watching a puzzle being made, by Show me.
import test_tabs { BrowserTab, becomes_true, css, open_tab, wait }
import ./board { Board }
import ./compass { reading }
import ./needles { swing }
import ./player {
  award, calendar_shown, click_slowly, gate_and_aim, hint_cost, hints, is_today_marked, line_up,
  needles_drawn, notice, pace_and_spin, pick_level, play_out, points_drawn, press_keys, slides_made,
  solve_first_puzzle, standings, tally, title,
}
import ./slide { Slide }

with test_tabs

const link = "/?puzzle=rings-344-579"
const first_of_link = "Showing 1 of 2: 3 o'clock, 15° left, gentle, clockwise"
const second_of_link = "Showing 2 of 2: 1 o'clock, 10° right, brisk, counterclockwise"
const the_end = "That's how it was made."

fn is_as_pictured(tab: BrowserTab, board: Board) -> Bool {
  needles_drawn(tab, ".tabletop", board).map(reading)
    == needles_drawn(tab, ".picture", board).map(reading)
}

fn is_magnet_on_glass(tab: BrowserTab) -> Bool { tab.count(css(".field-line")) > 0 }

fn clues_drawn(tab: BrowserTab) -> List<Bool> {
  [".miss", ".scuff", ".course", ".waiting"].map(it => tab.count(css(it)) > 0)
}

fn all_stored(tab: BrowserTab) -> List<(Text, Text?)> {
  tab.stored_keys(:local).sorted().map(key => (key, tab.stored(:local, key)))
}

test "after a win, Show me makes the picture again from the beginning, and Done brings the win back" {
  set_time_limit(120s)
  board = Board(:furrows)
  tab = open_tab("/")
  opening = needles_drawn(tab, ".tabletop", board)
  solve_first_puzzle(tab)
  tab.click("Show me")
  expect needles_drawn(tab, ".tabletop", board) == opening and is_magnet_on_glass(tab)
  expect notice(tab) == "Showing 1 of 1: 7 o'clock, 15° left, gentle, clockwise"
  expect tally(tab) == "– of 59 match" and not tab.is_visible("Show me")

  tab.click("Skip ahead")
  expect notice(tab) == the_end and is_as_pictured(tab, board) and tally(tab) == "– of 59 match"
  expect not tab.is_visible("Next puzzle") and not tab.is_visible("Skip ahead")

  click_slowly(tab, "Done")
  expect tally(tab) == "59 of 59 match" and tab.is_visible("Next puzzle") and award(tab) == ["Gold"]
}

test "left alone, the slides follow one another, the picture stays, and nothing is saved" {
  set_time_limit(120s)
  tab = open_tab(link)
  tab.set_frame_rate(10)
  expect clues_drawn(tab) == [true, true, true, true]
  before = all_stored(tab)
  tab.click("Show me")
  for (pause, advice) in [
    (9s, first_of_link),
    (2s, second_of_link),
    (8s, the_end),
    (41s, the_end),
  ] {
    wait(pause)
    expect notice(tab) == advice and tally(tab) == "– of 60 match"
    expect clues_drawn(tab) == [false, false, false, false]
  }

  expect is_as_pictured(tab, Board(:rings))
  tab.click("Done")
  expect slides_made(tab).is_empty() and hints(tab).is_empty() and tally(tab) == "32 of 60 match"
  expect clues_drawn(tab) == [true, true, true, true] and all_stored(tab) == before
}

test "a later slide is drawn from its beginning, at the usual speed, on what the first one left" {
  set_time_limit(120s)
  board = Board(:rings)
  second = Slide { gate: 1, aim: 2, pace: :brisk, spin: :counterclockwise }
  left = board.after([Slide { gate: 3, aim: -3 }])
  frames = swing(board.pivots, left, second.course(board.studs))
  tab = open_tab(link)
  tab.set_frame_rate(10)
  line_up(tab, 1, 2, pace: "Brisk", spin: "Counterclockwise")
  course = points_drawn(tab, ".course")
  line_up(tab, 9, 0)
  play_out(tab)
  tab.click("Show me")
  tab.press("f")
  wait(2s)

  // The drawing may be two frames behind.
  wake = points_drawn(tab, ".wake")
  expect 108 <= wake.size <= 120 and wake == course[..wake.size]
  expect tab.count(css(".magnet[transform^='translate({course[wake.size]})']")) == 1
  for i, drawn in needles_drawn(tab, ".tabletop", board) {
    expect drawn.distance(frames[wake.size][i]) < 0.001
  }
}

test "nothing that the player does disturbs a showing, and Done or a reload puts back their try" {
  set_time_limit(120s)
  tab = open_tab(link)
  tab.set_frame_rate(4)
  tab.click("Slide")
  expect tab.is_disabled("Show me")
  while notice(tab) != "The needles are settling." { wait(1s) }
  expect tab.is_disabled("Show me")
  wait(6s)
  expect tally(tab) == "46 of 60 match"
  tab.click("Hint")
  line_up(tab, 9, 4, pace: "Brisk")

  tab.click("Show me")
  tab.click("Skip ahead")
  press_keys(tab, "szqreeaw")
  for from in [(-5.35, 0.0), (0.0, 0.0)] {
    tab.point_at(css(".tabletop"), from.0, from.1)
    tab.pointer_down()
    tab.point_at(css(".tabletop"), 1.0, 2.0)
    tab.pointer_up()
  }

  for control in ["Gate", "Aim", "Gentle", "Clockwise", "Slide", "Undo", "Start over", "Hint"] {
    expect tab.is_disabled(control)
  }

  wait(1s)
  expect notice(tab) == second_of_link and is_magnet_on_glass(tab)
  tab.click("Done")
  expect gate_and_aim(tab) == ["9 o'clock", "20° right"]
  expect pace_and_spin(tab) == ["Brisk", "Clockwise"]
  for is_reloaded in [false, true] {
    if is_reloaded {
      click_slowly(tab, "Show me")
      tab.reload()
    }

    expect slides_made(tab) == ["6 o'clock, straight, gentle, clockwise"]
    expect tally(tab) == "46 of 60 match" and hints(tab) == ["Hint: start from 3 o'clock"]
    expect not is_magnet_on_glass(tab) and not tab.is_visible("Skip ahead")
  }
}

test "at the end of a showing, the keys still do nothing" {
  tab = open_tab("/")
  play_out(tab)
  tab.click("Show me")
  press_keys(tab, "ffezs")
  expect notice(tab) == the_end
  for control in ["Gate", "Slide", "Undo", "Start over", "Hint"] { expect tab.is_disabled(control) }
  click_slowly(tab, "Done")
  expect slides_made(tab).size == 1 and gate_and_aim(tab) == ["6 o'clock", "straight"]
}

test "watching a day to the end doesn't win it, or change its best score" {
  set_time_limit(120s)
  tab = open_tab("/")
  tab.set_frame_rate(4)
  for label in ["Today", "Hint", "Hint"] { click_slowly(tab, label) }
  play_out(tab)
  tab.click("Show me")
  expect becomes_true(20s, () => notice(tab) == the_end)
  tab.click("Done")
  expect tally(tab) == "32 of 50 match"
  expect slides_made(tab) == ["6 o'clock, straight, gentle, clockwise"]
  expect is_today_marked(tab)
  tab.click("Puzzles")
  expect tab.is_enabled("1 March 2027, best: 32 of 50")
  expect calendar_shown(tab) == ["Streak: 0 days", "32 of 50"]
}

test "opening anything else ends a showing, and the link that's kept stays kept" {
  set_time_limit(120s)
  tab = open_tab(link)
  line_up(tab, 3, -3)
  play_out(tab)
  tab.visit("/?puzzle=furrows-360")
  tab.set_frame_rate(4)
  tab.click("Show me")
  wait(1s)
  expect is_magnet_on_glass(tab)
  pick_level(tab, "2. Millrace")
  for pause in [0s, 15s] {
    wait(pause)
    expect title(tab) == "Millrace" and slides_made(tab).is_empty()
    expect tally(tab) == "24 of 60 match"
  }

  tab.back()
  expect slides_made(tab).is_empty() and tally(tab) == "19 of 59 match"
  expect tab.is_enabled("Show me") and not tab.is_visible("Done")
  tab.visit(link)
  expect slides_made(tab).size == 1 and tally(tab) == "46 of 60 match"

  tab.click("Show me")
  tab.click("Free play")
  expect not tab.is_visible("Show me") and not tab.is_visible("Done") and tab.is_enabled("Slide")
}

test "another tab doesn't start showing, and what it does meanwhile is kept" {
  set_time_limit(120s)
  (tab, other) = (open_tab("/"), open_tab("/"))
  tab.click("Show me")
  expect tally(other) == "19 of 59 match" and other.is_enabled("Show me")
  play_out(other)
  tab.click("Skip ahead")
  click_slowly(tab, "Done")
  expect slides_made(tab).is_empty() and standings(tab)[0] == "Best: 20 of 59"
  tab.reload()
  expect slides_made(tab).size == 1
}

test "picking the puzzle that's open doesn't end its showing, which costs the next puzzle nothing" {
  set_time_limit(120s)
  tab = open_tab("/")
  for label in ["Show me", "Skip ahead"] { tab.click(label) }
  pick_level(tab, "1. First Pass")
  expect notice(tab) == the_end and tally(tab) == "– of 59 match" and tab.is_visible("Done")

  tab.click("Today")
  expect tally(tab) == "28 of 50 match" and tab.is_visible("Show me")
  expect hint_cost(tab) == "Next hint: Silver at best"
}
