import test_tabs { css, open_tab }

test "the rule book gives the figures that the page goes by" with test_tabs {
  tab = open_tab("/")
  tab.click("House rules")
  rules = tab.texts(css("dd")).join(" ")
  for phrase in [
    "At least 3 people must bowl, and 2 of them",
    "less 10 pins",
    "80% of the difference",
    "ends at 6:30",
    "until 6:35",
    "through the third frame",
    "turns out to be missing takes an absentee score for all of game one",
    "and June Abara (119)",
  ] {
    expect rules.contains(phrase)
  }

  for look in ["bowler", "substitute", "absentee"] { expect tab.count(css(".key .{look}")) == 1 }
  tab.click("Close")
  expect tab.count(css("dialog")) == 0
}
