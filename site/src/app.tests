import test_tabs { css, open_tab }

with test_tabs

test "the table and the picture each show every needle" {
  tab = open_tab("/")

  // Eight rows of 6, 8, 8, 8, 8, 8, 8 and 6, less one for the stud, run east and west by turns.
  expect tab.count(css(".picture .needle")) == 59
  expect tab.count(css(".tabletop .needle.east")) == 30
  expect tab.count(css(".tabletop .needle.west")) == 29
}
