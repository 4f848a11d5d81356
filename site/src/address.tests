import test_tabs { open_tab, wait }
import ./player { open_in, tally, title, warnings }

with test_tabs

test "a broken link says so, and opens a level" {
  tab = open_tab("/?puzzle=rings-5000")
  expect tab.is_visible("That link has no puzzle in it, so here's one of ours.")
  expect title(tab) == "First Pass"
}

test "an address whose day can't be played says why, and opens one of the twelve" {
  set_time_limit(120s)
  (not_yet, no_such) = ("That day's puzzle isn't out yet.", "There's no puzzle for that day.")
  (zone, day, reason) = each(
    ("Pacific/Honolulu", "2027-03-01", not_yet),
    ("UTC", "2027-03-02", not_yet),
    ("UTC", "9999-12-31", not_yet),
    ("UTC", "2026-12-31", no_such),
    ("UTC", "2027-02-29", no_such),
    ("UTC", "2027-13-01", no_such),
    ("UTC", "2027-3-1", no_such),
    ("UTC", "", no_such),
  )

  tab = open_in(zone, "/?day={day}")
  expect warnings(tab) == reason and title(tab) == "First Pass"
  tab.click("Free play")
  expect tab.address() == "/"
}

test "an address with a link ignores its day, even if the link is broken" {
  day = each("2027-03-01", "2027-03-02")
  tab = open_tab("/?day={day}&puzzle=rings-344")
  expect title(tab) == "A friend's puzzle" and warnings(tab) == ""
  tab.visit("/?day={day}&puzzle=rings-5000")
  expect title(tab) == "First Pass"
  expect warnings(tab) == "That link has no puzzle in it, so here's one of ours."
}

test "the address of a day that isn't out stays, so a reload after midnight opens the day" {
  tab = open_tab("/?day=2027-03-02")
  expect warnings(tab) == "That day's puzzle isn't out yet." and title(tab) == "First Pass"
  expect tab.address() == "/?day=2027-03-02"
  wait(15h + 1s)
  expect title(tab) == "First Pass"
  tab.reload()
  expect title(tab) == "2 March 2027" and tally(tab) == "23 of 59 match" and warnings(tab) == ""
}
