// What browsers have already saved has to go on opening. If this fails, mend the page and not the
// text.
import test_tabs { open_blank_tab }
import ./player {
  award, calendar_shown, clock_on, hint_cost, hints, play, showing_cost, slides_made, standings,
  tally, title,
}
import ./slide { Slide }

with test_tabs

// There's one of each kind of key, as the page wrote them in January 2027.
const saved: List<(Text, Text)> = [
  ("last_level", `"Millrace"`),
  (
    "progress",
    `{"bests":{"First Pass":{"matches":59,"total":59},"Millrace":{"matches":37,"total":60}}}`,
  ),
  ("medals/First Pass/win", `{"medal":"silver","scored_on":"2027-03-01"}`),
  ("medals/Millrace/hints/2", ""),
  ("patterns", `{"slides":{"rings":[{"gate":3,"aim":-3,"pace":"gentle","spin":"clockwise"}]}}`),
  (
    "try/Millrace",
    `{"layout":"rings","recording":[{"gate":6,"aim":3,"pace":"gentle","spin":"clockwise"}],`
      + `"slides":[{"gate":6,"aim":0,"pace":"gentle","spin":"clockwise"}],"hints_taken":0}`,
  ),
  (
    "winning_slides",
    `[{"name":"2027-03-01","slide_count":1,"made_on":"2027-03-01",`
      + `"due":"2027-03-01T09:00:11.966666Z"}]`,
  ),
]

test "everything that a browser has saved still opens" {
  set_time_limit(120s)
  with Clock = clock_on("2027-03-02") {
    tab = open_blank_tab()
    for (key, text) in saved { tab.store(:local, key, text) }
    tab.visit("/")
    expect title(tab) == "Millrace" and slides_made(tab).size == 1
    expect tally(tab) == "37 of 60 match" and hints(tab).is_empty()
    expect hint_cost(tab) == "" and showing_cost(tab) == ""
    expect standings(tab)[..2] == ["Silver", "Best: 37 of 60"]
    expect calendar_shown(tab) == ["Streak: 1 day", "Gold"]

    tab.click("Undo")
    play(tab, [Slide { gate: 6, aim: 3 }])
    expect award(tab) == ["Bronze"]

    tab.click("Free play")
    expect tab.value("Table") == "rings" and slides_made(tab).size == 1
    expect tab.value("Link to your puzzle").ends_with("?puzzle=rings-344")
  }
}
