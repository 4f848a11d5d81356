import test_tabs { BrowserTab, css, open_tab }
import ./player { solve_first_puzzle }

fn chains_drawn(tab: BrowserTab, drawing: Str) -> Text {
  tab.attribute(css("{drawing} .chains"), "d") else ""
}

test "a whirl is drawn as a closed loop, which bulges the way that its needles point" {
  corners = [Vector {}, Vector { x: 1.0 }, Vector { x: 1.0, y: 1.0 }, Vector { y: 1.0 }]

  // 0.4 along a diagonal is 0.283 each way.
  expect chain_path(corners, [45.0, 135.0, 225.0, 315.0].map(Vector.toward))
    == [
      "M0,0C0.283,-0.283 0.717,-0.283 1,0",
      "M1,0C1.283,0.283 1.283,0.717 1,1",
      "M1,1C0.717,1.283 0.283,1.283 0,1",
      "M0,1C-0.283,0.717 -0.283,0.283 0,0",
    ].join("")
}

test "the table and the picture each draw the chains of their own needles" with test_tabs {
  tab = open_tab("/")

  // The 59 needles begin in nine chains: eight rows, of which the stud cuts one in two.
  expect chains_drawn(tab, ".tabletop").bytes.count(letter => letter == 'M') == 59 - 9

  // The picture's first two needles point northeast and southeast.
  expect chains_drawn(tab, ".picture")
    .starts_with("M-2.5,-3.5C-2.217,-3.783 -1.783,-3.783 -1.5,-3.5M")

  // The last needle of the top row ends its chain, until the slide turns it toward the next row.
  expect not chains_drawn(tab, ".tabletop").contains("M2.5,-3.5C")
  solve_first_puzzle(tab)
  expect chains_drawn(tab, ".tabletop").contains("M2.5,-3.5C")
}

test "each needle's dial has the color of its direction" with test_tabs {
  tab = open_tab("/")
  expect tab.count(css(".tabletop .dial.east")) == 30
  expect tab.count(css(`.picture .dial.southwest[transform="translate(-3.5,-2.5)"]`)) == 1
}
