import test_tabs { css, open_tab, wait }
import ./board { Board }
import ./needles { swing }
import ./player { line_up, needles_drawn, notice, play_out, slides_made, solve_first_puzzle, tally }
import ./slide { Slide }

with test_tabs

test "the table and the picture each show every needle" {
  tab = open_tab("/")

  // Eight rows of 6, 8, 8, 8, 8, 8, 8 and 6, less one for the stud, run east and west by turns.
  expect tab.count(css(".picture .needle")) == 59
  expect tab.count(css(".tabletop .needle.east")) == 30
  expect tab.count(css(".tabletop .needle.west")) == 29
}

test "the recorded slide matches every needle, and ends the game" {
  tab = open_tab("/")

  // Row by row, the picture leaves 2 + 1 + 1 + 1 + 2 + 3 + 4 + 5 needles as they began.
  expect tally(tab) == "19 of 59 match"
  solve_first_puzzle(tab)
  expect tally(tab) == "59 of 59 match"
  expect notice(tab) == "Every needle matches, in 1 slide!"
  expect slides_made(tab) == ["7 o'clock, 15° left, gentle, clockwise"]
  expect tab.count(css(".magnet")) == 0
  expect tab.count(css(".tabletop .needle.north")) == 4
  expect tab.count(css(".tabletop .needle.southeast")) == 13
}

test "there's no score until five seconds after the magnet has left" {
  tab = open_tab("/")
  tab.set_frame_rate(10)
  tab.click("Slide")
  wait(1s)
  expect notice(tab) == "The magnet is on the glass." and tally(tab) == "– of 59 match"
  while tab.count(css(".magnet")) == 1 { wait(100ms) }

  expect notice(tab) == "The needles are settling." and tab.is_visible("5 s")
  wait(4700ms)
  expect tally(tab) == "– of 59 match" and tab.is_visible("1 s") and tab.is_disabled("Slide")
  wait(500ms)
  watched = tally(tab)
  expect watched != "– of 59 match"

  tab.click("Undo")
  play_out(tab)
  expect tally(tab) == watched
}

test "a double click makes one slide" {
  tab = open_tab("/")
  tab.double_click("Slide")
  expect slides_made(tab).size == 1
}

test "after three slides, the player has to undo or start over" {
  tab = open_tab("/")
  expect tab.is_disabled("Undo") and tab.is_disabled("Start over")
  for gate in 1..=3 {
    line_up(tab, gate, 2, spin: "Counterclockwise")
    play_out(tab)
  }

  expect tab.is_disabled("Slide")
  expect notice(tab) == "That's all three slides. Undo one, or start over."
  tab.click("Undo")
  expect slides_made(tab) == [
    "1 o'clock, 10° right, gentle, counterclockwise",
    "2 o'clock, 10° right, gentle, counterclockwise",
  ]
  expect not tab.is_disabled("Slide")
  tab.click("Start over")
  expect slides_made(tab).is_empty() and tally(tab) == "19 of 59 match"
}

test "a slide that's undone halfway leaves no trace" {
  tab = open_tab("/")
  tab.set_frame_rate(10)
  tab.click("Slide")
  wait(1s)
  tab.click("Undo")
  wait(1s)
  expect tally(tab) == "19 of 59 match"
  solve_first_puzzle(tab)
  expect tally(tab) == "59 of 59 match"
}

test "sound is off until it's asked for, and a slide plays out with it on" {
  tab = open_tab("/")
  expect tab.attribute("Sound", "aria-pressed") == "false"
  tab.click("Sound")
  expect tab.attribute("Sound", "aria-pressed") == "true"
  line_up(tab, 7, -3)
  tab.click("Slide")
  wait(1s)
  tab.click("Skip ahead")
  wait(1s)
  expect tally(tab) == "59 of 59 match"
}

test "the page fits a phone, with the Slide button in view" {
  tab = open_tab("/")
  tab.resize(360, 740)
  expect not tab.overflows_horizontally(css("html"))
  box = tab.bounding_box("Slide")
  expect box.y + box.height <= 740.0
}

test "each needle is drawn pointing the way that it's read" {
  tab = open_tab("/")
  expect tab.count(css(`.picture .needle.north[transform$="rotate(0)"]`)) == 4
  expect tab.count(css(`.picture .needle.southeast[transform$="rotate(135)"]`)) == 13

  // The first needle of the second row is pictured pointing southwest.
  solve_first_puzzle(tab)
  transform =
    tab.attribute(css(`.tabletop .needle[transform^="translate(-3.5,-2.5)"]`), "transform")
  degrees = (transform else "").cut_last('(').1?.strip_suffix(")")?.to_float()
  expect degrees is some(turn) and turn.is_near(-135.0, 22.5)
}

test "clicking about at random breaks nothing" {
  set_time_limit(120s)
  tab = open_tab("/")
  tab.set_frame_rate(4)
  tab.run_random_steps(60)
}

test "the magnet travels along the dotted course, past a stud that's drawn where it stands" {
  tab = open_tab("/")
  tab.set_frame_rate(10)
  expect tab.attribute(css(".tabletop .stud"), "transform") == "translate(0.5,-0.5)"
  line_up(tab, 7, -3)
  course = tab.attribute(css(".course"), "points") else ""
  places = course.words().list().map(point => "translate({point})")
  tab.click("Slide")
  for second in 1..=3 {
    wait(1s)
    transform = tab.attribute(css(".magnet"), "transform") else ""

    // There are 60 places to a second, and the drawing may be two frames behind.
    reached = places.find_where(place => transform.starts_with(place))
    expect reached is some(tick) and second * 60 - 12 <= tick <= second * 60
  }
}

test "the needles are drawn swinging, under the magnet and after it has left" {
  board = Board(:furrows)
  frames = swing(board.pivots, board.opening, Slide { gate: 7, aim: -3 }.course(board.studs))
  tab = open_tab("/")
  tab.set_frame_rate(10)
  line_up(tab, 7, -3)
  tab.click("Slide")
  for second in 1..=6 {
    wait(1s)
    drawn = needles_drawn(tab, ".tabletop", board)

    // Angles are drawn to a tenth of a degree, and the drawing may be two frames behind.
    shown = frames.find_where(frame => {
      List.filled_by(frame.size, i => frame[i].distance(drawn[i])).all(gap => gap < 0.001)
    })

    expect shown is some(tick) and second * 60 - 12 <= tick <= second * 60
  }

  expect notice(tab) == "The needles are settling."
}
