import test_tabs { BrowserTab, open_tab }
import ./player { pick_level, slides_made, solve_first_puzzle, title }

with test_tabs

const link = "/?puzzle=furrows-360"

type Move = pick | free_play | win_and_go_on | reload

fn make(tab: BrowserTab, move: Move) {
  match move {
    :pick => pick_level(tab, "3. Stir the Hive")
    :free_play => if tab.is_enabled("Free play") {
      tab.click("Free play")
    } else {
      tab.type("Table", "Rings")
    }
    :win_and_go_on => if title(tab) == "A friend's puzzle" or title(tab) == "First Pass" {
      solve_first_puzzle(tab)
      tab.click("Next puzzle")
    }
    :reload => tab.reload()
  }
}

test "however the player moves on from a link, it's one step back, and only Back returns to it" {
  set_time_limit(5m)
  tab = open_tab("/?puzzle=rings-344")
  tab.visit(link)
  for move in [each(Move.pick, Move.free_play, Move.win_and_go_on), each(Move.all)] {
    make(tab, move)
    expect tab.address() == "/" and title(tab) != "A friend's puzzle"
  }

  tab.back()
  expect tab.address() == link and title(tab) == "A friend's puzzle"

  // Leaving it a second time is a step too, and the first made no other.
  tab.click("Free play")
  tab.back()
  expect tab.address() == link and title(tab) == "A friend's puzzle"
  tab.back()
  expect tab.address() == "/?puzzle=rings-344"
}

test "Forward from a link opens what an address with no link does" {
  set_time_limit(120s)
  tab = open_tab(link)
  pick_level(tab, "3. Stir the Hive")
  tab.click("Slide")
  tab.back()
  expect title(tab) == "A friend's puzzle" and slides_made(tab).is_empty()
  tab.forward()
  expect title(tab) == "Stir the Hive" and slides_made(tab).size == 1
}

test "moves that don't leave a link add no step for Back, and a broken link isn't one" {
  set_time_limit(120s)
  tab = open_tab(link)
  tab.visit(each("/", "/?puzzle=rings-5000"))
  for move in [Move.win_and_go_on, Move.pick, Move.free_play, Move.free_play] { make(tab, move) }
  expect tab.address() == "/"
  tab.back()
  expect tab.address() == link
}
