// A bowler who was taken to be in game one, and isn't here after all.
import test_tabs { BrowserTab, css, open_tab, wait }
import ./helpers {
  arrive, lines, mark_absent, new_night, open_at, open_lanes, open_league, pass_minutes, sheet_row,
  substitute, text, tuesday_fours,
}

with test_tabs

// The Tuesday Fours, with the first ball rolled on lanes 13–14 at 7:15.
fn bowling_without(absent: [Str]) -> BrowserTab {
  tab = open_league(tuesday_fours)
  pass_minutes(tab, 10)
  open_lanes(tab, "13–14")
  for name in absent { tab.click("Mark {name} absent") }
  tab.click("Roll the first ball")
  tab
}

fn correct(tab: BrowserTab, name: Str) {
  for target in ["Correct {name}", "Not here"] { tab.click(target) }
}

fn missing(tab: BrowserTab) -> List<Text> { tab.texts(css(".latecomer b")) }

test "Cancel changes nothing, and Not here gives a bowler's place its absentee score" {
  tab = bowling_without([])
  pass_minutes(tab, 3)
  (before, other_line, other_row) = (tab.screen(), text(tab, "#line-1"), sheet_row(tab, 1))
  tab.click("Correct Di Evans")
  expect tab.is_visible("Is Di Evans missing?")
  expect tab.is_visible("The place would take an absentee score of 170 for the whole of game one.")
  if each(true, false) { tab.click("Cancel") } else { tab.press("escape") }
  expect tab.screen() == before and tab.is_focused("Correct Di Evans")

  correct(tab, "Di Evans")
  expect text(tab, "blockquote")
    == "Di Evans isn’t here after all and takes an absentee score of 170, so the handicap drops "
      + "from 44 to 36 pins for the Misfits."
  expect lines(tab)[0] == "13–14 Bowling 7:15 start" and missing(tab) == ["Di Evans"]
  tab.press("escape")
  expect text(tab, "#line-0 .note") == "Absentee score for Di Evans"
  expect sheet_row(tab, 0) == "7:15 | 36 pins for the Misfits | Absentee 170 for Di Evans."
  open_lanes(tab, "13–14")
  expect text(tab, "#line-1") == other_line and sheet_row(tab, 1) == other_row
}

// Di Evans is corrected at 7:18, and comes in at 7:22.
fn after_di_comes_in(frame: Int) -> BrowserTab {
  tab = bowling_without([])
  pass_minutes(tab, 3)
  correct(tab, "Di Evans")
  pass_minutes(tab, 4)
  arrive(tab, "Di Evans", frame)
  tab
}

test "a corrected bowler catches up in the third frame, and the correction keeps its time" {
  tab = after_di_comes_in(3)
  expect sheet_row(tab, 0) == "7:15 | 44 pins for the Misfits | "
  tab.click("2 earlier steps")
  expect tab.texts(css(".earlier li"))[0].starts_with("7:18 Di Evans isn’t here after all")
}

test "a corrected bowler sits out from the fourth frame, and then can't be corrected" {
  tab = after_di_comes_in(4)
  expect sheet_row(tab, 0)
    == "7:15 | 36 pins for the Misfits | Absentee 170 for Di Evans. Game two: 44 pins for the Misfits."
  expect tab.texts(css(".left button")) == ["Ann Bell", "Bo Chen", "Cal Dunn"]
}

test "a correction leaves another bowler's late ruling, and can be undone after a reload" {
  tab = bowling_without(["Ed Fox"])
  arrive(tab, "Ed Fox", 4)
  (panel, row) = (text(tab, ".panel"), sheet_row(tab, 0))
  expect row
    == "7:15 | 52 pins for the Misfits | Absentee 130 for Ed Fox. Game two: 44 pins for the Misfits."

  correct(tab, "Di Evans")
  expect text(tab, "blockquote")
    .ends_with("52 to 44 pins for the Misfits, and in game two becomes 36 pins for the Misfits.")
  expect sheet_row(tab, 0)
    == "7:15 | 44 pins for the Misfits | Absentee 170 for Di Evans. Absentee 130 for Ed Fox. "
      + "Game two: 36 pins for the Misfits."
  expect tab.texts(css(".right .holder"))[0] == "Ed Fox absentee until game two"

  tab.reload()
  open_lanes(tab, "13–14")
  tab.click("Undo correction")
  expect text(tab, ".panel") == panel and sheet_row(tab, 0) == row
  expect lines(tab)[0] == "13–14 Bowling 7:15 start" and missing(tab).is_empty()
}

test "a bowler who was recorded as catching up can be corrected" {
  tab = bowling_without(["Ed Fox"])
  arrive(tab, "Ed Fox", 2)
  expect text(tab, ".handicap b") == "44 pins for the Misfits"
  correct(tab, "Ed Fox")
  expect sheet_row(tab, 0) == "7:15 | 52 pins for the Misfits | Absentee 130 for Ed Fox."
  expect missing(tab) == ["Ed Fox"]
}

test "a substitute can't be corrected, and a corrected place can't take one" {
  tab = open_league(tuesday_fours)
  mark_absent(tab, "21–22", "Mo Nash")
  substitute(tab, "Mo Nash", "Zoe Park, 172")
  tab.click("Roll the first ball")
  expect text(tab, ".handicap b") == "150 pins for the Badgers"
  tab.click(css(".holder b", text: "Zoe Park"))
  expect text(tab, "dialog h2") == "Mo Nash" and not tab.is_visible("Not here")
  tab.click("Cancel")
  correct(tab, "Nan Orr")
  expect text(tab, ".handicap b") == "158 pins for the Badgers"
  expect not tab.is_visible("Sub for Nan Orr")
}

test "a question that's open in two tabs gives one correction" {
  (first, second) = (bowling_without([]), open_tab("/"))
  open_lanes(second, "13–14")
  for tab in [first, second] { tab.click("Correct Di Evans") }
  first.click("Not here")
  expect not second.is_visible("Not here")
  for tab in [first, second] { expect text(tab, ".handicap b") == "36 pins for the Misfits" }
  second.click("Undo correction")
  for tab in [first, second] {
    expect text(tab, ".handicap b") == "44 pins for the Misfits" and not tab.is_visible("Not here")
  }
}

test "the question goes if another tab takes back the first ball, or clears the night" {
  (asking, other) = (bowling_without([]), open_tab("/"))
  asking.click("Correct Di Evans")
  open_lanes(other, "13–14")
  if each(true, false) { other.click("Undo first ball") } else { new_night(other) }
  expect asking.count(css("dialog")) == 0 and asking.is_visible("Mark Di Evans absent")
}

test "a correction keeps a first ball that a frame recorded" {
  tab = open_tab("/")
  pass_minutes(tab, 25)
  arrive(tab, "Dot Kowalski", 2)
  expect sheet_row(tab, 1) == "by 6:45 | 4 pins for the Pin Pushers | "
  pass_minutes(tab, 2)
  open_lanes(tab, "3–4")
  correct(tab, "Flo Baptiste")
  expect sheet_row(tab, 1)
    == "by 6:45 | 3 pins for the Gutter Queens | Absentee 148 for Flo Baptiste."
  expect lines(tab)[1] == "3–4 Bowling by 6:45 start"
}

test "the question stays while the clock runs, and the correction has the time of her answer" {
  tab = bowling_without([])
  for target in ["60×", "Correct Di Evans"] { tab.click(target) }
  wait(2s)
  tab.click("Not here")
  arrive(tab, "Di Evans", 1)
  tab.click("2 earlier steps")
  expect tab.texts(css(".earlier time")) == ["7:17", "7:15"]
}

test "a correction that would leave no legal lineup is refused, until a teammate catches up" {
  tab = bowling_without(["Ed Fox"])
  panel = text(tab, ".panel")
  correct(tab, "Fay Gill")
  expect tab.is_visible(
    "That would leave the Misfits with no legal lineup. "
      + "Undo the first ball, then fill a place or record the forfeit."
  )
  expect text(tab, ".panel") == panel
  arrive(tab, "Ed Fox", 2)
  correct(tab, "Fay Gill")
  expect missing(tab) == ["Fay Gill"]
}

test "a team that corrections leave short is named until it concedes, and has no deadline" {
  set_time_limit(120s)
  tab = open_at("19:10:00")
  tab.click("Start the clock")
  for name in ["Ed Fox", "Fay Gill"] { mark_absent(tab, "13–14", name) }
  for target in ["Record a forfeit", "They concede", "Roll the first ball"] { tab.click(target) }
  for name in ["Di Evans", "Bo Chen"] { correct(tab, name) }
  expect text(tab, ".instruction").starts_with("Game one is under way. The Otters aren’t legal.")
  expect text(tab, "#line-0 .note") == "The Misfits forfeit; Otters aren’t legal"
  expect sheet_row(tab, 0)
    .starts_with("7:10 | 44 pins for the Misfits | The Misfits forfeit. Otters aren’t legal. Abs")

  tab.click("Record a forfeit")
  expect tab.is_visible("Game one is under way, and they have no legal lineup.")
  expect not tab.is_visible("Keep waiting")
  for target in ["Cancel", "Record a forfeit", "They concede"] { tab.click(target) }
  expect sheet_row(tab, 0).contains("| Otters forfeit. The Misfits forfeit. Absentee 150 for")
  expect not text(tab, ".instruction").contains("legal")
  tab.press("escape")
  expect text(tab, "#line-0 .note") == "Otters and The Misfits forfeit"
}
