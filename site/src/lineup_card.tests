import test_tabs { css, open_tab }
import ./helpers { lines, open_lanes, pass_minutes, send_to_practice, substitute, text }

with test_tabs

test "each place, total and handicap follows the roll call" {
  tab = open_tab("/")
  open_lanes(tab, "3–4")
  expect tab.texts(css(".left .holder"))
    == ["Flo Baptiste", "Dot Kowalski absentee score", "Ida Moss", "Pearl Singh"]
  expect tab.texts(css(".counts-for")) == ["158", "157", "144", "179", "149", "162", "155", "176"]
  expect tab.texts(css(".total b")) == ["638", "642"]
  expect text(tab, ".handicap")
    == "Handicap: 3 pins for the Gutter Queens 80% of the 4 between them"

  tab.click("Mark Dot Kowalski here")
  tab.click("Mark Abe Lerner absent")
  expect tab.texts(css(".total b")) == ["648", "632"]
  expect text(tab, ".handicap")
    == "Handicap: 12 pins for the Pin Pushers 80% of the 16 between them"
  tab.click("Back to the board")
  expect text(tab, "#line-1 .note") == "Missing Abe Lerner"
}

test "a substitute makes a lineup legal, and is then busy until let go" {
  tab = open_tab("/")
  open_lanes(tab, "7–8")
  expect tab.texts(css(".standing")) == ["Legal", "Needs 1 more"]
  substitute(tab, "Ray Ortiz", "Gus Lindqvist, 141")
  expect tab.texts(css(".standing")) == ["Legal", "Legal"]
  expect text(tab, ".handicap b") == "5 pins for the Turkey Hunters"
  expect not tab.is_disabled("Roll the first ball")

  open_lanes(tab, "3–4")
  tab.click("Sub for Dot Kowalski")
  expect tab.is_disabled("Gus Lindqvist, 141 (on lanes 7–8)")
  tab.press("escape")
  expect text(tab, ".panel h2") == "Lanes 3–4"

  open_lanes(tab, "7–8")
  substitute(tab, "Ray Ortiz", "No substitute")
  open_lanes(tab, "3–4")
  substitute(tab, "Dot Kowalski", "Gus Lindqvist, 141")
  tab.click("Back to the board")
  expect text(tab, "#line-1 .note") == "Full, with 1 substitute"
}

test "a forfeit before the grace period is over needs the team's word" {
  tab = open_tab("/")
  open_lanes(tab, "7–8")
  tab.click("Record a forfeit")
  expect tab.is_visible("They still have until 6:35 to make a legal lineup.")
  tab.click("Keep waiting")
  expect tab.is_disabled("Roll the first ball")
  tab.click("Record a forfeit")
  tab.click("They concede")
  expect not tab.is_disabled("Roll the first ball")
}

test "after the grace period, a forfeit lets the pair start" {
  tab = open_tab("/")
  send_to_practice(tab, "7–8")
  pass_minutes(tab, 15)
  expect lines(tab)[3] == "7–8 Sub or forfeit 1:00 left"
  tab.click("Record a forfeit")
  expect tab.texts(css(".standing")) == ["Legal", "Forfeit"]
  tab.click("Roll the first ball")
  expect lines(tab)[3] == "7–8 Bowling 6:35 start"
  tab.click("Back to the board")
  expect text(tab, "#line-3 .note") == "Turkey Hunters forfeit"
}

test "a breakdown puts off the time from which a forfeit needs no word from the team" {
  tab = open_tab("/")
  open_lanes(tab, "7–8")
  tab.click("Lane breakdown")
  pass_minutes(tab, 1)
  tab.click("Lanes fixed")
  pass_minutes(tab, 14)
  tab.click("Record a forfeit")
  expect tab.is_visible("They still have until 6:36 to make a legal lineup.")
  tab.click("Keep waiting")
  pass_minutes(tab, 1)
  tab.click("Record a forfeit")
  expect tab.texts(css(".standing")) == ["Legal", "Forfeit"]
}

test "when neither team is legal, the one that's asked is the one that forfeits" {
  (side, team, standings) = each(
    ("left", "Night Owls", "Forfeit | Needs 1 more"),
    ("right", "Turkey Hunters", "Needs 1 more | Forfeit"),
  )
  tab = open_tab("/")
  open_lanes(tab, "7–8")
  tab.click("Mark Edie Marsh absent")
  tab.click("Mark Sue Yoder absent")
  tab.click(css(".{side} footer button"))
  expect tab.is_visible("Do the {team} concede?")
  tab.click("They concede")
  expect tab.texts(css(".standing")).join(" | ") == standings
  expect text(tab, "blockquote") == "The {team} have no legal lineup, and forfeit game one."
}

test "a double tap on a name counts once, and the name keeps the focus" {
  tab = open_tab("/")
  open_lanes(tab, "3–4")
  tab.double_click("Mark Dot Kowalski here")
  expect tab.is_focused("Mark Dot Kowalski absent")
}
