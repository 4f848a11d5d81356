import test_tabs { BrowserTab, open_tab, wait }
import ./compass { reading }
import ./days
import ./player {
  award, click_slowly, clock_on, date_of, heading, hint_cost, hints, line_up, needles_drawn,
  open_in, pick_level, play, play_out, slides_made, solve_day, tally, title, warnings,
}
import ./slide { Slide }

with test_tabs

fn expect_picture_of(tab: BrowserTab, day: Str) {
  puzzle = days.puzzle_for(date_of(day))
  expect needles_drawn(tab, ".picture", puzzle.board).map(reading) == puzzle.picture
}

test "Today opens the puzzle for the local date, whose picture is the same everywhere" {
  set_time_limit(120s)
  (zone, day, expected) = each(
    ("UTC", "2027-03-01", "Daily, on Sunflower / 1 March 2027 / Made in 1 slide"),
    ("Pacific/Honolulu", "2027-02-28", "Daily, on Basket / 28 February 2027 / Made in 3 slides"),
    ("Pacific/Kiritimati", "2027-03-01", "Daily, on Sunflower / 1 March 2027 / Made in 1 slide"),
  )

  tab = open_in(zone, "/")
  tab.click("Today")
  expect heading(tab) == expected and tab.address() == "/?day={day}"
  expect_picture_of(tab, day)
  expect_picture_of(open_in("Asia/Kolkata", "/?day={day}"), day)
}

test "there's a puzzle on a leap day, and in centuries to come" {
  (day, expected) = each(
    ("2028-02-29", "Daily, on Basket / 29 February 2028 / Made in 1 slide"),
    ("2227-01-01", "Daily, on Basket / 1 January 2227 / Made in 1 slide"),
  )

  with Clock = clock_on(day) {
    tab = open_tab("/")
    tab.click("Today")
    expect heading(tab) == expected
    solve_day(tab)
    expect tally(tab) == "54 of 54 match"
  }
}

test "the first day is on Furrows, and is made in two slides" {
  tab = open_tab("/?day=2027-01-01")
  expect heading(tab) == "Daily, on Furrows / 1 January 2027 / Made in 2 slides"
  expect warnings(tab) == ""
}

test "on a device whose clock is before 2027, Today says that there's no puzzle" {
  with Clock = clock_on("2026-12-31") {
    tab = open_tab("/")
    tab.click("Today")
    expect warnings(tab) == "There's no puzzle for that day." and title(tab) == "First Pass"
  }
}

test "at midnight the open puzzle stays, even at the address of the day that has just come out" {
  (address, open) = each(("/?day=2027-03-01", "1 March 2027"), ("/?day=2027-03-02", "First Pass"))
  tab = open_tab(address)
  wait(15h)
  expect title(tab) == open
  tab.click("Today")
  expect title(tab) == "2 March 2027" and tab.address() == "/?day=2027-03-02"
}

test "each day keeps its own try, and leaves the kept link and the last of the twelve alone" {
  set_time_limit(120s)
  tab = open_tab("/")
  pick_level(tab, "2. Millrace")
  tab.visit("/?puzzle=rings-344-579")
  line_up(tab, 3, -3)
  play_out(tab)
  tab.click("Today")
  play_out(tab)
  tab.click("Hint")
  left = tally(tab)
  tab.visit("/?day=2027-02-23")
  expect heading(tab) == "Daily, on Sunflower / 23 February 2027 / Made in 1 slide"
  expect slides_made(tab).is_empty() and hints(tab).is_empty()
  click_slowly(tab, "Hint")
  tab.click("Today")
  expect slides_made(tab).size == 1 and hints(tab).size == 1 and tally(tab) == left

  tab.visit("/?puzzle=rings-344-579")
  expect tally(tab) == "46 of 60 match"
  tab.visit("/")
  expect title(tab) == "Millrace"
}

test "opening or leaving a day adds no step for Back, which still returns to a link" {
  set_time_limit(120s)
  tab = open_tab("/?puzzle=rings-344")
  tab.visit(each("/", "/?day=2027-02-27", "/?day=2027-03-02"))
  for label in ["Today", "Today", "Free play", "Today"] { tab.click(label) }
  tab.back()
  expect tab.address() == "/?puzzle=rings-344"

  for label in ["Today", "Free play", "Today"] { tab.click(label) }
  tab.back()
  expect tab.address() == "/?puzzle=rings-344" and title(tab) == "A friend's puzzle"
  tab.forward()
  expect tab.address() == "/?day=2027-03-01" and title(tab) == "1 March 2027"
}

test "a day whose picture has come round again has its own try and medal" {
  set_time_limit(120s)
  with Clock = clock_on("2028-01-14") {
    tab = open_tab("/?day=2027-01-01")
    tab.click("Hint")
    play(tab, [Slide { gate: 6 }])
    expect tally(tab) == "16 of 59 match"

    tab.click("Today")
    expect title(tab) == "14 January 2028" and slides_made(tab).is_empty() and hints(tab).is_empty()
    expect tally(tab) == "22 of 59 match" and hint_cost(tab) == "Next hint: Silver at best"
    play(tab, [Slide { gate: 7, aim: -4, spin: :counterclockwise }])
    play(tab, [Slide { gate: 1, aim: 7, spin: :counterclockwise }])
    expect award(tab) == ["Gold", "Streak: 1 day"]

    tab.visit("/?day=2027-01-01")
    expect slides_made(tab).size == 1 and tally(tab) == "16 of 59 match"
    expect hints(tab) == ["Hint: start from 7 o'clock"]
  }
}
