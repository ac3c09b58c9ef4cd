import test_tabs { css, open_tab }
import ./helpers { open_lanes, substitute, text }

with test_tabs

test "each place, total and handicap follows the roll call" {
  tab = open_tab("/")
  open_lanes(tab, "3–4")
  expect tab.texts(css(".left .holder"))
    == ["Flo Baptiste", "Dot Kowalski absentee score", "Ida Moss", "Pearl Singh"]
  expect tab.texts(css(".counts-for")) == ["158", "157", "144", "179", "149", "162", "155", "176"]
  expect tab.texts(css(".total b")) == ["638", "642"]
  expect text(tab, ".handicap")
    == "Handicap: 3 pins for the Gutter Queens 80% of the 4 between them"

  tab.click("Mark Dot Kowalski here")
  tab.click("Mark Abe Lerner absent")
  expect tab.texts(css(".total b")) == ["648", "632"]
  expect text(tab, ".handicap")
    == "Handicap: 12 pins for the Pin Pushers 80% of the 16 between them"
  tab.click("Back to the board")
  expect text(tab, "#line-1 .note") == "Missing Abe Lerner"
}

test "a substitute makes a lineup legal, and is then busy until let go" {
  tab = open_tab("/")
  open_lanes(tab, "7–8")
  expect tab.texts(css(".standing")) == ["Legal", "Needs 1 more"]
  substitute(tab, "Ray Ortiz", "Gus Lindqvist, 141")
  expect tab.texts(css(".standing")) == ["Legal", "Legal"]
  expect text(tab, ".handicap b") == "5 pins for the Turkey Hunters"
  expect not tab.is_disabled("Roll the first ball")

  open_lanes(tab, "3–4")
  tab.click("Sub for Dot Kowalski")
  expect tab.is_disabled("Gus Lindqvist, 141 (on lanes 7–8)")
  tab.press("escape")
  expect text(tab, ".panel h2") == "Lanes 3–4"

  open_lanes(tab, "7–8")
  substitute(tab, "Ray Ortiz", "No substitute")
  open_lanes(tab, "3–4")
  substitute(tab, "Dot Kowalski", "Gus Lindqvist, 141")
  tab.click("Back to the board")
  expect text(tab, "#line-1 .note") == "Full, with 1 substitute"
}

test "a double tap on a name counts once, and the name keeps the focus" {
  tab = open_tab("/")
  open_lanes(tab, "3–4")
  tab.double_click("Mark Dot Kowalski here")
  expect tab.is_focused("Mark Dot Kowalski absent")
}
