// Holds whole pictures fixed, with an arrow for each needle in the order of the pivots.
//
// These were copied from the program as it first landed. If one of them fails, then links that
// people have sent would open another picture, and saved scores would be for another puzzle. So
// mend the change, and not the picture.
import test_tabs { open_tab }
import ./catalog { levels, puzzles }
import ./code
import ./compass { Direction, reading }
import ./player { needles_drawn }

const level_pictures: List<(Text, Text)> = [
  ("First Pass", "↗↘→→↘↘↙↖↙←↖↓↘↘↓↑↓↗↗↘→↘↓↑↓↑↙←↙↓↑↘↗→↘→↘↓↖↙↖←←←↙↘↗↘→→→→↘↖←←←←←"),
  ("Millrace", "←↑↑→↓↓→↘↘↓↙↙←↖↖↑↗↗←←↖↑↖↗↑↗→→→↘↓↘↙↓↙←→→↘↘↘↓↓↓↙↙↙←←←↖↖↖↑↑↑↗↗↗→"),
  ("Stir the Hive", "↗↘↗↗↘↘→→↑↓→→↑↙↖↙↖↓↑↓↑↓↑↓↑↓↑↓↑↓↑↓↖↙↑↓↑→↘↗→↓←↖↘↗↙←↖←←↙↖↙"),
  ("Undertow", "↗→↘↗→↗↗↘→↗↘↑↑↙←↖←↙→↑↙↙↑↗↘→↗↓←↙↑↑→↘↙↓↗↑←↖↙↘↘↗↗↙↖↖↘→↗↘→↗→→→→→"),
  ("Warp and Weft", "↗↘↑↓↗↘↗↗↘↘↗↘↑→←→↓↖↖↙↙↖↖↙↙↑↓↑↓↗↗↘↘↗↗↘↘↑←→←↓↖↙↖↖↙↙↖↙↑↓↖↙"),
  ("Second Plowing", "↗→→→→↘↙↖↖↙←↖↙↖↓↗↗↘→↗↘↑↓↑↑↓↑↓↑↓↖↖↙←↖↙↑↓↗↗↘→↗↘↑↘↗↗↘→↗↘↗↖←←←←↙"),
  ("Heliotrope", "←↙↑↙↙↑↖↗↘↙→↑↓↘↖←↙↑↘↑→↗↓↘↓↙↘↖←↙↑→↙↗↑↘→↙↙↓↖↙↓↖↘↓↑↖→↗"),
  ("Two Comets", "→↓↓←↖↗←↖↖↑↗↗→↘↘↓↓↙→→↘↓↘↙↓↙←←←↖↑↖↑↗↗→→→↘↘↓↘↓↙↓↙↙←←←↖↖↑↖↑↑↗↗↗→"),
  ("Swarm", "→→↙↖↙←←↙↑↓↗↘↓↗↗↓↑↓→→↑↓↑↓↖↙↑↘↗↘↑↓↖↖↙←↑→↘↖↙↑←↖↘→→→↖↖↓↑↖↙"),
  ("Riptide", "→→→→→↗→↘↗→↘↗↗↘→↗↘↓↖↖↙←↖←↓↘↓↖←↙←↖↘↘↘↖↓↖↖↖↓↘↑↘↘↖↖↖↘↑↘↘↗↗↘↑↘→↗"),
  ("Cat's Cradle", "↗→↑↙↗↘↑↖↙↖←←↑→←↖↑↖↗↘↘↗→↗↗↑↓↖↑↗↖↙↙←↖↖↖↑←↘↑←↖↙↖↖↓↖←↙↑↘↖←"),
  ("Lodestar", "←↗↖↙↗↑↗↘↙↘↑↖↘↙←↗↗↗↘↖↘↑↓↖←↖↘↖→↗↑↘↙↑↑↘←↙↗↘↖→↑↖→←↖↑→↙"),
]

const link_pictures: List<(Text, Text)> = [
  ("furrows-0-1007", "→→→→→↘↖↙↖↙←↖↙↖↗↘↗↘→↗↘↑↑↙↖↙↑↓↑↑↘↗↘→↗↓↑↖↙↖←←↖↙↑↗→→→→↗↘↗←←←←←↙"),
  ("rings-344-579", "↖↖↗↗↓↓↗↘↓↓↙↙↖↖↖↑→↗↗↘→↓↓↓↙↙↓↗→↘↓→↖→→↗↗↘↘↘↓↓↓↓↙↙↙↙←←↖↖↖↑↑↑↗→↗↗"),
  ("honeycomb-501", "↗↘↗→→↘→↗↙↖↘→↑←↙↖←↓↑↓↗↘↑↓↑↓↑↓↑↓↑↓↖↙↑↓↑→↘↗→↓←↖↘↗↙←↖←←↙↖↙"),
  ("shoal-77-930-412", "↗→→→↘↗↗↓←←↓↗↗↓↓↗→↘↗↑↙↙↗↗↘↘↗↗↙↙↑↑↓↓↑↙↗↗←←↙↙↙↑↑↙←↖↘↗↗↓↘↗→↗↘→→"),
  ("basket-488-488", "↗↘↗↘→→↗↘↗↘→→↑↑→↘↓↑→↑↗↓←↙←↑↑↓→↑←↑↖↓↘↗↘↑↑←→↓←←↖↙↖←←↙↖↙↖↙"),
  ("sunflower-14-651-262", "↑←↗↓↙↖↙↗↘←→↙↓↘→←↖↖→↘→↘↑↘←↙↘↘←↘↑→→↗↓↖→←↙↘↘↙→↑↘↗↑↘←↗"),
]

fn arrows(picture: [Direction]) -> Text {
  picture.map(it => ["↑", "↗", "→", "↘", "↓", "↙", "←", "↖"][Int(it)]).join("")
}

test "every level keeps its title and its picture" {
  expect levels.size == level_pictures.size
  for i, (title, picture) in level_pictures {
    expect levels[i].title == title
    expect arrows(puzzles[i].picture) == picture
  }
}

test "an old link keeps its picture" {
  (link, picture) = each(link_pictures)
  expect code.decode(link).map(puzzle => arrows(puzzle.picture)) == picture
}

// The page works these out for itself, in JavaScript.
test "the page draws an old link's picture, needle by needle" with test_tabs {
  (link, picture) = each(link_pictures)
  puzzle = code.decode(link) else panic("the link is broken")
  tab = open_tab("/?puzzle={link}")
  expect arrows(needles_drawn(tab, ".picture", puzzle.board).map(reading)) == picture
}
