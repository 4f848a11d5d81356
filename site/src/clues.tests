import test_tabs { css, open_tab }
import ./player {
  click_slowly, gate_and_aim, line_up, notice, pick_level, play_out, points_drawn, take_hints,
  tally,
}

with test_tabs

test "the scuffs light up once the course follows them" {
  tab = open_tab("/")
  expect tab.count(css(".scuff")) == 5 and tab.count(css(".scuff.lit")) == 0
  line_up(tab, 7, -3, pace: "Brisk")
  expect 0 < tab.count(css(".scuff.lit")) < 5
  expect notice(tab).contains("other pace")
  tab.click("Gentle")
  expect tab.count(css(".scuff.lit")) == 5
  expect notice(tab).starts_with("That course fits the scuffs.")
}

test "the dotted course starts at the chosen gate" {
  tab = open_tab("/")

  // One gentle tick is 0.033, from a gate that's 5.35 out.
  line_up(tab, 9, 0)
  expect (tab.attribute(css(".course"), "points") else "").starts_with("-5.317,0 ")
}

test "the right course with the wrong spin gets advice that works" {
  tab = open_tab("/")
  line_up(tab, 7, -3, spin: "Counterclockwise")
  play_out(tab)
  expect notice(tab) == "That was the right course. Undo, and try the other spin."
  expect tally(tab) == "{59 - tab.count(css(".miss"))} of 59 match"

  // Undo lines up the slide that it takes back.
  line_up(tab, 2, 4)
  tab.click("Undo")
  expect gate_and_aim(tab) == ["7 o'clock", "15° left"]
  tab.click("Clockwise")
  play_out(tab)
  expect tally(tab) == "59 of 59 match"
}

test "a needle that doesn't match is marked with where it should point, but only at rest" {
  tab = open_tab("/")
  expect tab.count(css(".miss")) == 40
  expect tab.count(css(".miss.north")) == 4

  // This is the first needle of the second row.
  expect tab.count(css(`.miss.southwest[transform="translate(-3.5,-2.5) rotate(-135)"]`)) == 1
  tab.click("Slide")
  expect tab.count(css(".miss")) == 0
}

test "hints give the gates and then the slides, and belong to their own puzzle" {
  set_time_limit(120s)
  tab = open_tab("/")
  tab.click("Hint")
  expect tab.texts(css(".hint")) == ["Hint: start from 7 o'clock"]

  pick_level(tab, "8. Two Comets")
  expect tab.count(css(".hint")) == 0
  take_hints(tab, 3)
  expect tab.texts(css(".hint"))
    == ["Hint: 3 o'clock, 15° left, gentle, counterclockwise", "Hint: start from 9 o'clock"]

  click_slowly(tab, "Hint")
  play_out(tab)
  tab.click("Start over")
  expect tab.texts(css(".hint"))[1] == "Hint: 9 o'clock, 20° right, gentle, clockwise"
  expect tab.is_disabled("Hint") and tab.count(css(".scuff")) == 6

  // The first slide wipes off its own three scuffs.
  line_up(tab, 3, -3, spin: "Counterclockwise")
  play_out(tab)
  expect tab.count(css(".scuff")) == 3 and notice(tab).starts_with("So far, that's just how")

  line_up(tab, 9, 4, spin: "Counterclockwise")
  play_out(tab)
  expect notice(tab).starts_with("Slide 2 followed a track, but with the wrong spin")
  tab.click("Undo")
  tab.click("Brisk")
  play_out(tab)
  expect notice(tab).starts_with("Slide 2 wasn't one of those")
}

test "a scuff is drawn on the recorded course, with an arrow at its end that points onward" {
  // This slide sets off due east from 9 o'clock, straight at the stud: (10 * 12 + 8) * 4.
  tab = open_tab("/?puzzle=rings-512")
  line_up(tab, 9, 0)
  scuff = points_drawn(tab, ".scuff:first-child polyline.scratch")
  expect scuff.size > 1 and points_drawn(tab, ".course").join(" ").contains(scuff.join(" "))
  expect tab.attribute(css(".scuff:first-child path"), "transform")
    == "translate({scuff[scuff.size - 1]}) rotate(90)"
}

test "a course that runs along a track at the wrong pace isn't urged on, and wipes nothing" {
  // This is a gentle slide from 9 o'clock, straight at the stud and back.
  tab = open_tab("/?puzzle=rings-512")
  line_up(tab, 9, 0, pace: "Brisk")
  expect notice(tab) == "That course fits the scuffs, but they were made at the other pace."
  play_out(tab)
  expect notice(tab).starts_with("Slide 1 wasn't one of those") and tab.count(css(".scuff")) == 4
}

test "repeating a right slide isn't put down to its spin or its turn" {
  tab = open_tab("/?puzzle=rings-344-579")
  line_up(tab, 3, -3)
  play_out(tab)
  play_out(tab)
  expect notice(tab).starts_with("Slide 2 wasn't one of those")
}
