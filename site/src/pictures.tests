// Holds whole pictures fixed, with an arrow for each needle in the order of the pivots.
//
// These were copied from the program. If one of them fails, then links that people have sent would
// open another picture, and saved scores would be for another puzzle. So mend the change, and not
// the picture.
import codec
import sha256 { Sha256 }
import test_tabs { open_tab }
import time { Date }
import ./board { Board, Layout }
import ./catalog { levels, puzzles }
import ./code
import ./compass { Direction, reading }
import ./days
import ./player { needles_drawn, pick_level }
import ./slide { every_slide }

const level_pictures: List<(Text, Text)> = [
  ("First Pass", "↗↘→→↘↘↙↖↙←↖↓↘↘↓↑↓↗↗↘→↘↓↑↓↑↙←↙↓↑↘↗→↘→↘↓↖↙↖←←←↙↘↗↘→→→→↘↖←←←←←"),
  ("Millrace", "←↑↑→↓↓→↘↘↓↙↙←↖↖↑↗↗←←↖↑↖↗↑↗→→→↘↓↘↙↓↙←→→↘↘↘↓↓↓↙↙↙←←←↖↖↖↑↑↑↗↗↗→"),
  ("Stir the Hive", "↗↘↗↗↘↘→→↑↓→→↑↙↖↙↖↓↑↓↑↓↑↓↑↓↑↓↑↓↑↓↖↙↑↓↑→↘↗→↓←↖↘↗↙←↖←←↙↖↙"),
  ("Undertow", "↗→↘↗→↗↗↘→↗↘↑↑↙←↖←↙→↑↙↙↑↗↘→↗↓←↙↑↑→↘↙↓↗↑←↖↙↘↘↗↗↙↖↖↘→↗↘→↗→→→→→"),
  ("Warp and Weft", "↗↘↑↓↗↘↗↗↘↘↗↘↑→←→↓↖↖↙↙↖↖↙↙↑↓↑↓↗↗↘↘↗↗↘↘↑←→←↓↖↙↖↖↙↙↖↙↑↓↖↙"),
  ("Second Plowing", "↗→→→→↘↙↖↖↙←↖↙↖↓↗↗↘→↗↘↑↓↑↑↓↑↓↑↓↖↖↙←↖↙↑↓↗↗↘→↗↘↑↘↗↗↘→↗↘↗↖←←←←↙"),
  ("Heliotrope", "←↙↑↙↙↑↖↗↘↙→↑↓↘↖←↙↑↘↑→↗↓↘↓↙↘↖←↙↑→↙↗↑↘→↙↙↓↖↙↓↖↘↓↑↖→↗"),
  ("Two Comets", "→↓↓←↖↗←↖↖↑↗↗→↘↘↓↓↙→→↘↓↘↙↓↙←←←↖↑↖↑↗↗→→→↘↘↓↘↓↙↓↙↙←←←↖↖↑↖↑↑↗↗↗→"),
  ("Swarm", "→→↙↖↙←←↙↑↓↗↘↓↗↗↓↑↓→→↑↓↑↓↖↙↑↘↗↘↑↓↖↖↙←↑→↘↖↙↑←↖↘→→→↖↖↓↑↖↙"),
  ("Riptide", "→→→→→↗→↘↗→↘↗↗↘→↗↘↓↖↖↙←↖←↓↘↓↖←↙←↖↘↘↘↖↓↖↖↖↓↘↑↘↘↖↖↖↘↑↘↘↗↗↘↑↘→↗"),
  ("Cat's Cradle", "↗→↑↙↗↘↑↖↙↖←←↑→←↖↑↖↗↘↘↗→↗↗↑↓↖↑↗↖↙↙←↖↖↖↑←↘↑←↖↙↖↖↓↖←↙↑↘↖←"),
  ("Lodestar", "←↗↖↙↗↑↗↘↙↘↑↖↘↙←↗↗↗↘↖↘↑↓↖←↖↘↖→↗↑↘↙↑↑↘←↙↗↘↖→↑↖→←↖↑→↙"),
]

const link_pictures: List<(Text, Text)> = [
  ("furrows-0-1007", "→→→→→↘↖↙↖↙←↖↙↖↗↘↗↘→↗↘↑↑↙↖↙↑↓↑↑↘↗↘→↗↓↑↖↙↖←←↖↙↑↗→→→→↗↘↗←←←←←↙"),
  ("rings-344-579", "↖↖↗↗↓↓↗↘↓↓↙↙↖↖↖↑→↗↗↘→↓↓↓↙↙↓↗→↘↓→↖→→↗↗↘↘↘↓↓↓↓↙↙↙↙←←↖↖↖↑↑↑↗→↗↗"),
  ("honeycomb-501", "↗↘↗→→↘→↗↙↖↘→↑←↙↖←↓↑↓↗↘↑↓↑↓↑↓↑↓↑↓↖↙↑↓↑→↘↗→↓←↖↘↗↙←↖←←↙↖↙"),
  ("shoal-77-930-412", "↗→→→↘↗↗↓←←↓↗↗↓↓↗→↘↗↑↙↙↗↗↘↘↗↗↙↙↑↑↓↓↑↙↗↗←←↙↙↙↑↑↙←↖↘↗↗↓↘↗→↗↘→→"),
  ("basket-488-488", "↗↘↗↘→→↗↘↗↘→→↑↑→↘↓↑→↑↗↓←↙←↑↑↓→↑←↑↖↓↘↗↘↑↑←→↓←←↖↙↖←←↙↖↙↖↙"),
  ("sunflower-14-651-262", "↑←↗↓↙↖↙↗↘←→↙↓↘→←↖↖→↘→↘↑↘←↙↘↘←↘↑→→↗↓↖→←↙↘↘↙→↑↘↗↑↘←↗"),
]

// A hash of what each of the 1,008 possible first slides leaves on a table.
table fingerprint(layout: Layout) -> Str {
  :furrows   => "95bceeee07745171"
  :rings     => "082495bafb69d5ce"
  :honeycomb => "09cc47b45723e5a4"
  :shoal     => "084a84c0c61b9541"
  :basket    => "f036c9202eef87e0"
  :sunflower => "f06325269f64b817"
}

fn arrows(picture: [Direction]) -> Text {
  picture.map(it => ["↑", "↗", "→", "↘", "↓", "↙", "←", "↖"][Int(it)]).join("")
}

test "every level keeps its title and its picture" {
  expect levels.size == level_pictures.size
  for i, (title, picture) in level_pictures {
    expect levels[i].title == title
    expect arrows(puzzles[i].picture) == picture
  }
}

test "an old link keeps its picture" {
  (link, picture) = each(link_pictures)
  expect code.decode(link).map(puzzle => arrows(puzzle.picture)) == picture
}

// The page works these out for itself, in JavaScript.
test "the page draws an old link's picture, needle by needle" with test_tabs {
  (link, picture) = each(link_pictures)
  puzzle = code.decode(link) else panic("the link is broken")
  tab = open_tab("/?puzzle={link}")
  expect arrows(needles_drawn(tab, ".picture", puzzle.board).map(reading)) == picture
}

test "a level's tile in the gallery shows its picture" with test_tabs {
  set_time_limit(120s)
  tab = open_tab("/")
  pick_level(tab, "7. Heliotrope")
  tab.click("Puzzles")
  drawn = needles_drawn(tab, `.tile[aria-current="true"]`, puzzles[6].board)
  expect arrows(drawn.map(reading)) == level_pictures[6].1
}

// A few links could miss a change to a rare case. This takes in every bit of each needle, since a
// second slide could magnify the least difference.
test "every first slide, on every table, leaves the needles just as it always has" {
  set_time_limit(10m)
  board = Board(each(Layout.all))
  var hash = Sha256()
  for it in every_slide() {
    for needle in board.after([it]) {
      hash.add("{needle.x.bits()},{needle.y.bits()},{reading(needle).name};")
    }
  }

  expect codec.hex(hash.digest()[..8]) == fingerprint(board.layout)
}

test "every day keeps its slides and its picture, through a turn of the almanac and into the next" {
  set_time_limit(10m)
  var hash = Sha256()
  for day in days.first_day.through(Date { year: 2028, month: 1, day: 31 }) {
    puzzle = days.puzzle_for(day)
    hash.add("{day},{code.encode(puzzle)},{arrows(puzzle.picture)};")
  }

  expect codec.hex(hash.digest()[..8]) == "255a406448d2b9c0"
}
