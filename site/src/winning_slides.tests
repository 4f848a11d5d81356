import test_tabs { BrowserTab, open_blank_tab, open_tab, wait }
import ./days
import ./player {
  award, calendar_shown, clock_on, date_of, is_today_marked, line_up, line_up_slide, pick_level,
  slides_made, standings, tally, title,
}

with test_tabs

// Makes a gentle, clockwise slide, and lets it play for a second. Gate 7 with an aim of 10 wins
// 1 March, and gate 8 with -3 wins 2 March.
fn begin_slide(tab: BrowserTab, gate: Int, aim: Int) {
  tab.set_frame_rate(4)
  line_up(tab, gate, aim)
  tab.click("Slide")
  wait(1s)
}

test "a win goes by the local date when its slide was made, and not when it's scored" {
  (delay, expected) = each((0s, "Streak: 1 day"), (2m, "Streak: 0 days"))
  tab = open_blank_tab()
  tab.set_time_zone("Asia/Kolkata")
  tab.visit("/?day=2027-03-01")
  it = days.puzzle_for(date_of("2027-03-01")).recording[0]
  line_up_slide(tab, it)

  // Midnight there is at 18:30 UTC.
  wait(9h + 29m + delay)
  tab.click("Slide")
  tab.hide()
  wait(each(0s, 2m))
  tab.show()
  tab.click("Skip ahead")
  expect award(tab) == ["Gold", expected]
}

test "a winning slide that's left to play out counts for its day, which still shows the win" {
  set_time_limit(120s)
  tab = open_tab("/")
  tab.click("Today")
  begin_slide(tab, 7, 10)
  tab.click("Free play")
  expect not is_today_marked(tab)
  wait(24h)
  expect calendar_shown(tab) == ["Streak: 1 day", "Gold"]

  tab.click("Today")
  begin_slide(tab, 8, -3)
  tab.close()
  wait(24h)
  later = open_tab("/")
  expect calendar_shown(later) == ["Streak: 2 days", "Gold", "Gold"]
  later.visit("/?day=2027-03-02")
  expect slides_made(later).size == 1 and tally(later) == "59 of 59 match"
  expect award(later) == ["Gold", "Streak: 2 days"]
}

fn open_just_before_midnight() -> BrowserTab {
  tab = open_tab("/?day=2027-03-01")
  wait(15h - 2s)
  tab
}

test "a slide that's made just before midnight is judged once it has settled, and is on time" {
  tab = open_just_before_midnight()
  begin_slide(tab, 7, 10)
  expect tally(tab) == "– of 50 match" and award(tab).is_empty() and is_today_marked(tab)
  expect calendar_shown(tab) == ["Streak: 0 days"]
  wait(15s)
  expect award(tab) == ["Gold", "Streak: 1 day"]
}

test "a winning slide that's taken back, and made again after midnight, is late" {
  tab = open_just_before_midnight()
  begin_slide(tab, 7, 10)
  tab.click("Undo")
  wait(11s)
  tab.click("Slide")
  wait(15s)
  expect award(tab) == ["Gold", "Streak: 0 days"]
}

test "a losing slide that's left to play out wins nothing" {
  tab = open_just_before_midnight()
  begin_slide(tab, 6, 0)
  tab.click("Free play")
  wait(15s)
  expect calendar_shown(tab) == ["Streak: 0 days"]
}

type Exit = free_play | level | other_day | back | reload | other_address | close | hide | kill

// Returns the browser that the player comes back to.
fn leave_by(tab: BrowserTab, exit: Exit) -> Text {
  match exit {
    :free_play => tab.click("Free play")
    :level => pick_level(tab, "2. Millrace")
    :other_day => {
      for label in ["Puzzles", "Previous month", "22 February 2027"] { tab.click(label) }
    }
    :back => tab.back()
    :reload => tab.reload()
    :other_address => tab.visit("/?puzzle=rings-579")
    :close => tab.close()
    :hide => tab.hide()
    :kill => {
      // A browser that's killed tells the page nothing, and starts again with what it had saved.
      restarted = open_blank_tab(browser: "restarted")
      for key in tab.stored_keys(:local) { restarted.store(:local, key, tab.stored(:local, key)) }
      return "restarted"
    }
  }

  "tab"
}

test "however a winning slide is left, and whenever the player is back, it goes by when it was made" {
  set_time_limit(120s)
  exit = each(Exit.all)
  (made_after, back_after, streak_then) = each(
    (15h - 2s, 15s, "Streak: 1 day"),
    (0s, 24h, "Streak: 1 day"),
    (15h + 2s, 15s, "Streak: 0 days"),
  )

  tab = open_tab("/?puzzle=rings-344")
  tab.click("Today")
  tab.click("Hint")
  wait(made_after)
  begin_slide(tab, 7, 10)
  browser = leave_by(tab, exit)
  wait(back_after)

  later = open_tab("/", browser: browser)
  expect calendar_shown(later) == [streak_then, "Silver"]

  // A reload has already reopened the day, and shown the win.
  later.visit("/?day=2027-03-01")
  expect award(later) == if exit == :reload { List<Text>() } else { ["Silver", streak_then] }
}

test "a tab that's already open counts a slide that was left, at once unless it was only hidden" {
  set_time_limit(120s)
  (tab, other) = (open_tab("/?puzzle=rings-344"), open_tab("/"))
  exit = each(Exit.all.filter(it => it != :kill))
  tab.click("Today")
  begin_slide(tab, 7, 10)
  expect is_today_marked(other)
  _ = leave_by(tab, exit)
  if exit == :hide { wait(15s) }
  expect not is_today_marked(other) and calendar_shown(other) == ["Streak: 1 day", "Gold"]
}

test "no tab judges a slide while the player stays with it, and one that's taken back wins nothing" {
  set_time_limit(120s)
  (tab, other) = (open_tab("/?day=2027-03-01"), open_tab("/"))
  begin_slide(tab, 7, 10)
  later = open_tab("/")
  while not tab.is_visible("1 s") {
    expect [tab, other, later].all(it => is_today_marked(it))
    wait(500ms)
  }

  tab.click(each("Undo", "Start over"))
  if each(false, true) { tab.close() }
  wait(1m)
  for it in [other, later, open_tab("/")] { expect calendar_shown(it) == ["Streak: 0 days"] }
}

test "a win that an older page saved keeps its date, and its slide goes by when it's scored" {
  (pause, expected) = each((0s, "Streak: 2 days"), (24h, "Streak: 0 days"))
  tab = open_blank_tab()
  tab.store(:local, "medals/2027-02-28/win", `{"medal":"bronze","scored_on":"2027-02-28"}`)
  puzzle = `{"layout":"sunflower","recording":[{"gate":7,"aim":10}]`
  tab.store(:local, "try/2027-03-01", puzzle + `,"slides":[{"gate":7,"aim":10}],"hints_taken":0}`)
  tab.visit("/")
  expect calendar_shown(tab) == ["Streak: 1 day"]
  wait(pause)
  tab.visit("/?day=2027-03-01")
  expect award(tab) == ["Gold", expected]
}

test "a win that was left outlasts another tab's slides and undo, and its later hints cost nothing" {
  set_time_limit(120s)
  (tab, other) = (open_tab("/?day=2027-03-01"), open_tab("/?day=2027-03-01"))
  begin_slide(tab, 7, 10)
  _ = leave_by(tab, each(Exit.close, Exit.hide))
  begin_slide(other, each(6, 7), 10)
  other.click("Undo")
  wait(15s)
  other.click("Hint")
  wait(24h)
  expect calendar_shown(open_tab("/")) == ["Streak: 1 day", "Gold"]
}

test "a day that's reopened just after its tab was killed goes by when its slide was made" {
  tab = open_just_before_midnight()
  begin_slide(tab, 7, 10)
  browser = leave_by(tab, :kill)
  wait(2s)
  later = open_tab("/?day=2027-03-01", browser: browser)
  expect award(later) == ["Gold", "Streak: 1 day"]
  expect later.stored(:local, "winning_slides") is none
}

test "a tab that's hidden leaves a slow slide to its own tab, and counts it only once it's seen" {
  set_time_limit(120s)
  (tab, other) = (open_tab("/?day=2027-03-01"), open_tab("/"))
  other.hide()
  begin_slide(tab, 7, 10)
  tab.hide()
  wait(1m)
  is_taken_back = each(false, true)
  if is_taken_back {
    tab.show()
    tab.click("Undo")
  }

  other.show()
  expect is_today_marked(other) == is_taken_back
}

test "with storage full, a slide that's left still counts in its own tab, which warns of the loss" {
  tab = open_just_before_midnight()
  tab.set_storage_full(true)
  begin_slide(tab, 7, 10)
  wait(2s)
  tab.click("Free play")
  expect tab.screen().contains("This browser won't save your medal")
  expect calendar_shown(tab) == ["Streak: 1 day", "Gold"]
}

test "a saved winning slide that can't be read is ignored" {
  slide =
    `{"name":"2027-03-01","slide_count":1,"made_on":"2027-03-01","due":"2027-03-01T08:00:00Z"}`
  (text, is_marked) = each(
    (slide, false),
    (slide.first_bytes(30), true),
    (slide.replace(`"slide_count":1`, `"slide_count":0`), true),
  )

  tab = open_blank_tab()
  tab.store(:local, "winning_slides", "[{text}]")
  tab.visit("/")
  expect is_today_marked(tab) == is_marked
}

test "a day's slide counts as it's left, with the hints taken by then, and one of the twelve's waits" {
  set_time_limit(120s)
  tab = open_tab("/?day=2027-03-01")
  begin_slide(tab, 7, 10)
  for label in ["Hint", "Free play"] { tab.click(label) }
  expect calendar_shown(tab) == ["Streak: 1 day", "Silver"]

  pick_level(tab, "1. First Pass")
  begin_slide(tab, 7, -3)
  tab.click("Free play")
  expect standings(tab)[0] == "Not tried"
  pick_level(tab, "1. First Pass")
  expect slides_made(tab).size == 1 and tally(tab) == "59 of 59 match" and award(tab) == ["Gold"]
}

test "two days' slides that are left in two tabs both count, each by its own date" {
  set_time_limit(120s)
  with Clock = clock_on("2027-03-02") {
    (tab, other) = (open_tab("/?day=2027-03-01"), open_tab("/?day=2027-03-02"))
    begin_slide(tab, 7, 10)
    begin_slide(other, 8, -3)
    for it in [tab, other] { it.close() }

    later = open_tab("/")
    expect calendar_shown(later) == ["Streak: 1 day", "Gold", "Gold"]
    later.click("Today")
    expect slides_made(later).size == 1 and tally(later) == "59 of 59 match"
    expect award(later) == ["Gold", "Streak: 1 day"]
    later.click("Next puzzle")
    expect title(later) == "28 February 2027"
  }
}

test "of two tabs' winning slides on one day, the earlier dates the win, whichever settles first" {
  tab = open_just_before_midnight()
  other = open_tab("/?day=2027-03-01")
  begin_slide(tab, 7, 10)
  wait(2s)
  begin_slide(other, 7, 10)
  other.click("Skip ahead")
  expect award(other) == ["Gold", "Streak: 1 day"]
}
