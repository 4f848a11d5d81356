import test_tabs { BrowserTab, css, open_blank_tab, open_tab, wait }
import ./player {
  calendar_shown, clock_on, heading, line_up, pick_level, play_out, slides_made, solve_day, tally,
  title,
}

with test_tabs

fn month_shown(tab: BrowserTab) -> Text { tab.texts(css(".calendar h3")).join("") }

fn days_open(tab: BrowserTab) -> Int { tab.count(css(".day:not([disabled])")) }

test "the calendar turns from this month back to January 2027, and opens only the days so far" {
  set_time_limit(120s)
  tab = open_tab("/")
  tab.click("Puzzles")
  expect month_shown(tab) == "March 2027" and calendar_shown(tab) == ["Streak: 0 days"]
  expect tab.count(css(".day")) == 31 and days_open(tab) == 1 and tab.is_disabled("Next month")
  tab.click("Previous month")
  expect month_shown(tab) == "February 2027" and tab.count(css(".day")) == 28
  tab.click("Previous month")
  expect month_shown(tab) == "January 2027" and days_open(tab) == 31
  expect tab.is_disabled("Previous month")

  // The year begins on a Friday, and each week on a Monday.
  (first, fourth) = (tab.bounding_box("1 January 2027"), tab.bounding_box("4 January 2027"))
  expect first.x == tab.bounding_box(css(".weekday", text: "Fri")).x
  expect fourth.x == tab.bounding_box(css(".weekday", text: "Mon")).x and fourth.y > first.y
  tab.click("Next month")
  expect month_shown(tab) == "February 2027"
}

test "a day opens by touch or by keyboard" {
  set_time_limit(120s)
  tab = open_blank_tab()
  tab.add_touch_screen()
  tab.visit("/")
  tab.tap("Puzzles")
  tab.tap("1 March 2027")
  expect title(tab) == "1 March 2027" and tab.count(css("dialog")) == 0

  // The keys go on working after a month's button has become disabled under them.
  tab.press_in("Puzzles", "enter")
  tab.press_in("Previous month", "enter")
  for key in ["enter", "tab", "tab", "tab", "enter"] { tab.press(key) }
  expect title(tab) == "2 January 2027" and tab.address() == "/?day=2027-01-02"
}

test "days and their scores come and go without disturbing the way back to a friend's link" {
  set_time_limit(120s)
  tab = open_tab("/?puzzle=rings-344-579")
  line_up(tab, 3, -3)
  play_out(tab)
  tab.click("Today")
  play_out(tab)
  score = tally(tab).replace(" match", "")
  tab.reload()
  expect title(tab) == "1 March 2027"
  expect slides_made(tab) == ["6 o'clock, straight, gentle, clockwise"]

  tab.click("Puzzles")
  tab.click("Previous month")
  tab.click("27 February 2027")
  expect heading(tab) == "Daily, on Shoal / 27 February 2027 / Made in 3 slides"
  expect slides_made(tab).is_empty()
  pick_level(tab, "2. Millrace")
  tab.back()
  expect title(tab) == "A friend's puzzle" and slides_made(tab).size == 1
  expect tally(tab) == "46 of 60 match"

  tab.click("Puzzles")
  expect tab.texts(css(".day small")) == [score] and tab.is_enabled("1 March 2027, best: {score}")
  expect tab.is_disabled("2 March 2027")
}

test "an open calendar shows another tab's medal, and moves on at midnight into a new month" {
  set_time_limit(120s)
  with Clock = clock_on("2027-12-31") {
    (tab, other) = (open_tab("/"), open_tab("/?day=2027-12-31"))
    tab.click("Puzzles")
    other.click("Hint")
    solve_day(other)
    expect calendar_shown(tab) == ["Streak: 1 day", "Silver"]
    expect tab.is_enabled("31 December 2027, Silver")

    wait(15h)
    expect month_shown(tab) == "January 2028" and days_open(tab) == 1
    expect calendar_shown(tab) == ["Streak: 1 day"]
    wait(24h)
    expect days_open(tab) == 2 and calendar_shown(tab) == ["Streak: 0 days"]
  }
}

test "before 2027, the calendar shows its first month, with no day to open" {
  with Clock = clock_on("2026-11-30") {
    tab = open_tab("/")
    tab.click("Puzzles")
    expect month_shown(tab) == "January 2027" and days_open(tab) == 0
    expect tab.is_disabled("Previous month") and tab.is_disabled("Next month")
  }
}
