import test_tabs { css, open_tab }
import ./board { Board }
import ./player { line_up, needles_drawn, notice, play_out, title }

with test_tabs

test "a friend who opens the link can win with the same slides" {
  tab = open_tab("/")
  tab.click("Free play")
  tab.type("Table", "Rings")
  expect not tab.is_visible("Copy link") and not tab.is_visible("Hint")
  line_up(tab, 3, -3)
  play_out(tab)
  line_up(tab, 1, 2, pace: "Brisk", spin: "Counterclockwise")
  tab.click("Slide")
  expect not tab.is_visible("Copy link")
  tab.click("Skip ahead")
  tab.click("Copy link")

  // These are (7 * 12 + 2) * 4, and (12 * 12 + 0) * 4 + 3.
  expect tab.value("Link to your puzzle").ends_with("/?puzzle=rings-344-579")
  expect tab.copied() == tab.value("Link to your puzzle")

  friend = open_tab("/?puzzle=rings-344-579", browser: "friend")
  expect title(friend) == "A friend's puzzle" and friend.is_visible("Made in 2 slides")
  rings = Board(:rings)
  expect needles_drawn(friend, ".picture", rings) == needles_drawn(tab, ".picture", rings)
  line_up(friend, 3, -3)
  play_out(friend)
  line_up(friend, 1, 2, pace: "Brisk", spin: "Counterclockwise")
  play_out(friend)
  expect notice(friend) == "Every needle matches, in 2 slides!"

  friend.click("Next puzzle")
  friend.reload()
  expect title(friend) == "First Pass"
}

test "each of a link's slides leaves four scuffs, which light up and are wiped off" {
  tab = open_tab("/?puzzle=rings-344-579")
  expect tab.count(css(".scuff")) == 8 and tab.count(css(".scuff.lit")) == 0
  expect notice(tab).starts_with("Match the picture.")
  line_up(tab, 3, -3)
  expect tab.count(css(".scuff.lit")) == 4
  play_out(tab)
  expect tab.count(css(".scuff")) == 4 and tab.count(css(".scuff.lit")) == 0
}

test "a link that takes one course twice still has a track after its first slide" {
  tab = open_tab("/?puzzle=rings-344-345")
  line_up(tab, 3, -3)
  play_out(tab)
  expect tab.count(css(".scuff.lit")) == 4
  expect notice(tab).starts_with("That course fits the scuffs.")
  tab.click("Counterclockwise")
  play_out(tab)
  expect notice(tab) == "Every needle matches, in 2 slides!"
}

test "a slide that turns no needle makes no puzzle, in free play or from a link" {
  tab = open_tab("/")
  tab.click("Free play")
  line_up(tab, 2, 10, pace: "Brisk")
  play_out(tab)
  expect notice(tab).starts_with("The needles settled back as they began.")
  expect not tab.is_visible("Copy link")

  // This is the same slide: (20 * 12 + 1) * 4 + 2.
  friend = open_tab("/?puzzle=furrows-966", browser: "friend")
  expect friend.is_visible("That link has no puzzle in it, so here's one of ours.")
}
