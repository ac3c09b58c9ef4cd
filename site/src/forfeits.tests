// Recording a forfeit, and what the page then says about it.
import test_tabs { BrowserTab, css, open_tab, wait }
import ./helpers {
  lines, mark_absent, open_at, open_lanes, pass_minutes, send_to_practice, sheet_row, text,
}

with test_tabs

test "a forfeit before the grace period is over needs the team's word" {
  tab = open_tab("/")
  open_lanes(tab, "7–8")
  tab.click("Record a forfeit")
  expect tab.is_visible("They still have until 6:35 to make a legal lineup.")
  tab.click("Keep waiting")
  expect tab.is_disabled("Roll the first ball")
  tab.click("Record a forfeit")
  tab.click("They concede")
  expect not tab.is_disabled("Roll the first ball")
}

test "after the grace period, a forfeit lets the pair start" {
  tab = open_tab("/")
  send_to_practice(tab, "7–8")
  pass_minutes(tab, 15)
  expect lines(tab)[3] == "7–8 Sub or forfeit 1:00 left"
  tab.click("Record a forfeit")
  expect tab.texts(css(".standing")) == ["Legal", "Forfeit"]
  tab.click("Roll the first ball")
  expect lines(tab)[3] == "7–8 Bowling 6:35 start"
  tab.click("Back to the board")
  expect text(tab, "#line-3 .note") == "Turkey Hunters forfeit"
}

test "a breakdown puts off the time from which a forfeit needs no word from the team" {
  tab = open_tab("/")
  open_lanes(tab, "7–8")
  tab.click("Lane breakdown")
  pass_minutes(tab, 1)
  tab.click("Lanes fixed")
  pass_minutes(tab, 14)
  tab.click("Record a forfeit")
  expect tab.is_visible("They still have until 6:36 to make a legal lineup.")
  tab.click("Keep waiting")
  pass_minutes(tab, 1)
  tab.click("Record a forfeit")
  expect tab.texts(css(".standing")) == ["Legal", "Forfeit"]
}

test "when neither team is legal, the one that's asked is the one that forfeits" {
  (side, team, standings) = each(
    ("left", "Night Owls", "Forfeit | Needs 1 more"),
    ("right", "Turkey Hunters", "Needs 1 more | Forfeit"),
  )
  tab = open_tab("/")
  open_lanes(tab, "7–8")
  tab.click("Mark Edie Marsh absent")
  tab.click("Mark Sue Yoder absent")
  tab.click(css(".{side} footer button"))
  expect tab.is_visible("Do the {team} concede?")
  tab.click("They concede")
  expect tab.texts(css(".standing")).join(" | ") == standings
  expect text(tab, "blockquote") == "The {team} have no legal lineup, and forfeit game one."
}

// Two are absent from each team on lanes 13–14, which break down at 7:06. It's now 7:09.
fn held_with_neither_team_legal() -> BrowserTab {
  tab = open_at("19:05:00")
  tab.click("Start the clock")
  for name in ["Bo Chen", "Di Evans", "Ed Fox", "Fay Gill"] { mark_absent(tab, "13–14", name) }
  wait(1m)
  tab.click("Lane breakdown")
  wait(3m)
  tab
}

test "during a breakdown, the question about conceding gives the time left and no time of day" {
  set_time_limit(120s)
  tab = held_with_neither_team_legal()
  tab.click(css(".right footer button"))
  expect tab.is_visible(
    "Their clock is held, and they still have 14:00 left to make a legal lineup."
  )
  expect tab.is_visible("Keep waiting")
}

test "a team that isn't legal is named beside its opponents' forfeit, on any screen" {
  set_time_limit(120s)
  tab = held_with_neither_team_legal()
  tab.resize(each(360, 768, 1024), 800)
  tab.click(css(".right footer button"))
  tab.click("They concede")
  expect sheet_row(tab, 0).contains("| The Misfits forfeit. Otters aren’t legal. Absentee 150 for")
  for _ in ["with its panel", "without"] {
    expect tab.texts(css("#line-0 .note")) == ["The Misfits forfeit; Otters aren’t legal"]
    expect not tab.overflows_horizontally(css("html, .check, .about, .note"))
    tab.press("escape")
  }
}

test "a full pair waits for nobody, a forfeit lets a pair start, and both teams may forfeit" {
  set_time_limit(120s)
  tab = open_at("19:05:00")
  tab.click("Start the clock")
  send_to_practice(tab, "21–22")
  expect text(tab, ".instruction") == "Practice runs until 7:15, and there’s nobody to wait for."

  for name in ["Ed Fox", "Fay Gill"] { mark_absent(tab, "13–14", name) }
  for target in ["Roll call done", "Record a forfeit", "They concede"] { tab.click(target) }
  expect text(tab, ".instruction") == "A forfeit is recorded, so this pair can start."

  for name in ["Bo Chen", "Di Evans"] { mark_absent(tab, "13–14", name) }
  for target in ["Record a forfeit", "They concede", "Roll the first ball"] { tab.click(target) }
  expect text(tab, "blockquote")
    == "First ball on lanes 13–14, where the Otters and the Misfits have forfeited game one."
}
