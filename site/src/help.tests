import test_tabs { css, open_tab }

test "How to play explains medals, days and the streak" with test_tabs {
  tab = open_tab("/")
  tab.click("How to play")
  for word in ["Gold", "Silver", "Bronze", "Today", "calendar", "address", "streak"] {
    expect tab.has_text(css(".help"), word)
  }
}

test "How to play explains Show me, and what it costs" with test_tabs {
  tab = open_tab("/")
  tab.click("How to play")
  for words in ["Show me", "Done", "Bronze at best"] { expect tab.has_text(css(".help"), words) }
}
