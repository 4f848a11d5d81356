import test_tabs { BrowserTab, open_tab, wait }
import ./catalog
import ./player {
  award, clock_on, date_of, heading, is_today_marked, play, solve_day, take_hints, tally, title,
}

// Each win is a day, and the date on which it was won.
fn ledger_of(wins: [(Str, Str)]) -> Ledger {
  var ledger = Ledger()
  for (day, won_on) in wins { ledger.note_win(day, 1, date_of(won_on)) }

  ledger
}

test "a streak runs across a year's end and a leap day, and lasts through the day after" {
  var ledger = Ledger()
  for day in date_of("2027-12-30").through(date_of("2028-03-01")) {
    ledger.note_win(name_of(day), 1, day)
  }

  todays = ["2028-03-01", "2028-03-02", "2028-03-03", "2027-12-31", "2027-12-29"]
  expect todays.map(today => streak(ledger, date_of(today))) == [63, 63, 0, 2, 0]
}

test "a day that's won late, or early by a clock that went back, is no part of a streak" {
  won_on = each("2027-03-01", "2027-03-03")
  ledger =
    ledger_of([("2027-03-01", "2027-03-01"), ("2027-03-02", won_on), ("2027-03-03", "2027-03-03")])

  expect streak(ledger, date_of("2027-03-03")) == 1
  expect streak(ledger_of([("First Pass", "2027-03-03")]), date_of("2027-03-03")) == 0
}

test "the latest unwon day is never after today or before 2027" {
  ledger = ledger_of([("2027-01-01", "2027-01-09"), ("2027-01-03", "2027-01-03")])
  todays = ["2026-12-31", "2027-01-01", "2027-01-03", "2027-01-04"]
  expect todays.map(today => "{latest_unwon(ledger, date_of(today)).map(name_of) else "none"}")
    == ["none", "none", "2027-01-02", "2027-01-04"]
}

fn matches(tab: BrowserTab, total: Int) -> Int {
  tally(tab).strip_suffix(" of {total} match")?.to_int() else panic("that's another table")
}

test "winning today starts a streak and clears the mark, and winning yesterday adds nothing"
    with test_tabs {
  set_time_limit(120s)
  (tab, other) = (open_tab("/"), open_tab("/"))
  tab.click("Today")
  expect matches(tab, 50) <= 33 and is_today_marked(tab)
  solve_day(tab)
  expect award(tab) == ["Gold", "Streak: 1 day"]
  expect not is_today_marked(tab) and not is_today_marked(other)

  tab.click("Next puzzle")
  expect heading(tab) == "Daily, on Basket / 28 February 2027 / Made in 3 slides"
  expect matches(tab, 54) <= 36
  take_hints(tab, 3)
  solve_day(tab)
  expect award(tab) == ["Silver", "Streak: 1 day"]
  tab.click("Next puzzle")
  expect title(tab) == "27 February 2027"
}

test "a streak grows day by day, and a win after midnight doesn't mend it" with test_tabs {
  set_time_limit(120s)
  tab = open_tab("/?day=2027-03-01")
  solve_day(tab)
  wait(15h - 2s)
  expect not is_today_marked(tab)
  wait(3s)
  expect is_today_marked(tab) and award(tab) == ["Gold", "Streak: 1 day"]

  tab.click("Today")
  expect heading(tab) == "Daily, on Furrows / 2 March 2027 / Made in 1 slide"
  solve_day(tab)
  expect award(tab) == ["Gold", "Streak: 2 days"]

  wait(24h)
  tab.click("Today")
  wait(24h)
  expect heading(tab) == "Daily, on Rings / 3 March 2027 / Made in 2 slides"
  solve_day(tab)
  expect award(tab) == ["Gold", "Streak: 0 days"]

  tab.click(each("Today", "Next puzzle"))
  expect heading(tab) == "Daily, on Honeycomb / 4 March 2027 / Made in 2 slides"
  solve_day(tab)
  expect award(tab) == ["Gold", "Streak: 1 day"]
}

test "once every day is won, there's no next puzzle until midnight" with test_tabs {
  with Clock = clock_on("2027-01-01") {
    tab = open_tab("/?day=2027-01-01")
    solve_day(tab)
    expect award(tab) == ["Gold", "Streak: 1 day"] and not tab.is_visible("Next puzzle")
    wait(15h + 1s)
    tab.click("Next puzzle")
    expect title(tab) == "2 January 2027"
  }
}

test "one of the twelve shows no streak at its win, and leaves Today marked" with test_tabs {
  tab = open_tab("/")
  play(tab, catalog.levels[0].recording)
  expect award(tab) == ["Gold"] and is_today_marked(tab)
}
