import random
import test_tabs { BrowserTab, open_tab }
import ./board { Layout }
import ./player { line_up, pick_level, play_out, slides_made, solve_first_puzzle }
import ./slide { Gate }

with test_tabs

test "a pattern outlasts a look at another table, and a reload" {
  tab = open_tab("/")
  tab.click("Free play")
  solve_first_puzzle(tab)
  tab.type("Table", "Rings")
  tab.type("Table", "Furrows")
  expect slides_made(tab) == ["7 o'clock, 15° left, gentle, clockwise"]
  tab.reload()
  tab.click("Free play")
  expect tab.value("Link to your puzzle").ends_with("?puzzle=furrows-360")
}

type Edit = slide(Gate, is_played_out: Bool) | undo | start_over
type Detour = stay | puzzle | link | reload | other_tab
data Visit { is_on_rings: Bool, change: Edit, detour: Detour }

// Every kind of change is followed by every detour once, in a random order.
fn walk(seed: Int) -> List<Visit> {
  var rng = random.new(seed), visits = List<Visit>()
  for detour in Detour.all {
    changes: List<Edit> = [
      :slide(1 + rng.below(12), true),
      :slide(1 + rng.below(12), false),
      :undo,
      :start_over,
    ]
    for change in changes {
      visits.push(Visit { is_on_rings: rng.below(2) == 0, change, detour })
    }
  }

  rng.shuffle(edit visits)
  visits
}

fn go_to(tab: BrowserTab, layout: Layout) {
  if tab.is_enabled("Free play") { tab.click("Free play") }
  tab.type("Table", layout.title)
}

test "wherever the player goes, each table keeps just the slides that they left on it" {
  set_time_limit(10m)
  var tabs = [open_tab("/"), open_tab("/")], patterns = Map<Text, List<Text>>()
  for visit in walk(each(1..=3)) {
    tab = tabs[0]
    layout = if visit.is_on_rings { Layout.rings } else { Layout.furrows }
    edit pattern = patterns.get_or_insert(layout.name, [])
    go_to(tab, layout)
    expect slides_made(tab) == pattern

    tab.press("f")
    match visit.change {
      :slide(gate, is_played_out) => if pattern.size < 3 {
        line_up(tab, gate, 0)
        if is_played_out { play_out(tab) } else { tab.click("Slide") }
        pattern.push("{gate} o'clock, straight, gentle, clockwise")
      }
      :undo => if pattern.pop() is not none { tab.click("Undo") }
      :start_over => if not pattern.is_empty() {
        tab.click("Start over")
        pattern.clear()
      }
    }

    match visit.detour {
      :stay => {}
      :puzzle => pick_level(tab, "2. Millrace")
      :link => tab.visit("/?puzzle=rings-344")
      :reload => tab.reload()
      :other_tab => tabs.reverse()
    }

    // A slide in a puzzle is no part of a pattern, even on the same table.
    if visit.detour is :puzzle | :link {
      if tab.is_disabled("Slide") { tab.click("Start over") }
      play_out(tab)
    }

    go_to(tabs[0], layout)
    expect slides_made(tabs[0]) == pattern
  }
}

test "a slide goes on playing out while another tab uses another table" {
  (tab, other) = (open_tab("/"), open_tab("/"))
  go_to(tab, :furrows)
  go_to(other, :rings)
  tab.click("Slide")
  other.click("Slide")
  expect tab.is_visible("Skip ahead") and other.is_visible("Skip ahead")
}

test "a saved pattern with four slides, or an impossible one, is ignored" {
  (slides, count) =
    each((`{"gate":1}`, 1), (`{"gate":13}`, 0), (`{"gate":1},{"gate":1},{"gate":1},{"gate":1}`, 0))
  tab = open_tab("/")
  tab.store(:local, "patterns", `{"slides":{"furrows":[` + slides + "]}}")
  tab.click("Free play")
  expect slides_made(tab).size == count
}

test "if a pattern can't be saved, the player is told and still gets its link" {
  tab = open_tab("/")
  tab.set_storage_full(true)
  tab.click("Free play")
  solve_first_puzzle(tab)
  expect tab.screen().contains("couldn't be saved")
  expect tab.value("Link to your puzzle").ends_with("?puzzle=furrows-360")
}
