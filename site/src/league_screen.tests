import test_tabs { BrowserTab, css, open_tab }
import ./helpers {
  handicap_on, house_rule, lines, mark_absent, new_night, open_lanes, open_league, rows_of, text,
  tuesday_fours, tuesday_lines, wall_clock,
}
import ./league { League }
import ./saved_league { read_league }

with test_tabs

const tuesday_rows: Text = rows_of(tuesday_fours).join("\n")

fn saved_in(tab: BrowserTab) -> League? {
  (try read_league(try tab.stored(:unsent, "league"))).league
}

fn problems_in(tab: BrowserTab) -> Text { tab.texts(css(".problems p")).join(" ") }

fn paste_rows(tab: BrowserTab, rows: Str) {
  tab.type("Pasted rows", "")
  tab.paste("Pasted rows", rows)
  tab.click("Use these rows")
}

fn add_match(tab: BrowserTab, number: Int, first: Str, second: Str, lanes: Str) {
  tab.click("Add a match")
  tab.type("First team of match {number}", first)
  tab.type("Second team of match {number}", second)
  tab.type("Lanes of match {number}", lanes)
}

fn editing_tuesday() -> BrowserTab {
  tab = open_league(tuesday_fours)
  tab.click("League")
  tab
}

test "she enters her league on an empty screen, and it counts once she saves" {
  set_time_limit(120s)
  tab = open_tab("/")
  tab.click("League")
  expect tab.value("League name") == "" and tab.count(css(".team, .match")) == 0
  tab.type("League name", " Tuesday Fours")
  tab.type("House name", "Maple Bowl")
  tab.type("League time", "19:15")
  paste_rows(tab, tuesday_rows)
  expect tab.is_visible("That gives 5 teams and 1 substitute, and keeps 0 matches.")
  add_match(tab, 1, "Comets", "Badgers", "21–22")
  tab.click("Add a match")
  tab.type("Lanes of match 2", "13–14")
  expect text(tab, ".byes") == "With a bye: Herons" and saved_in(tab) is none
  tab.click("Save")
  expect lines(tab) == tuesday_lines and saved_in(tab) == tuesday_fours
  tab.reload()
  expect lines(tab) == tuesday_lines and tab.browser_messages().is_empty()
}

test "teams, substitutes and matches can be added, changed and removed by hand" {
  set_time_limit(120s)
  tab = editing_tuesday()
  for target in ["Remove match 1", "Remove team 1", "Add a team", "Add a substitute"] {
    tab.click(target)
  }

  tab.type("Name of team 2", "Stars")
  tab.type("Name of team 5", "Newts")
  for place in 1..=4 {
    tab.type("Name of team 5, bowler {place}", "N{place}")
    tab.type("Average of team 5, bowler {place}", "{place}")
  }

  tab.type("Name of substitute 2", "Yan")
  tab.type("Average of substitute 2", "0")
  tab.click("Remove substitute 1")
  add_match(tab, 2, "Newts", "Herons", "99–100")
  tab.click("Save")
  expect tab.texts(css(".teams")) == ["Stars v Badgers", "Newts v Herons"]
  expect handicap_on(tab, "99–100") == "480 pins for the Newts"
  expect house_rule(tab, "Substitutes").starts_with("Yan (0) can fill")

  for target in ["League", "Remove substitute 1", "Save"] { tab.click(target) }
  expect house_rule(tab, "Substitutes").starts_with("The league has none, but a walk-in can fill")
}

test "a bad paste or save changes nothing and keeps her typing, and a good one drops a match" {
  set_time_limit(120s)
  tab = editing_tuesday()
  bad_rows = tuesday_rows.replace("160", "301")
  paste_rows(tab, bad_rows)
  expect problems_in(tab) == "Row 2: the average must be a whole number from 0 to 300."
  expect tab.value("Pasted rows") == bad_rows and tab.value("Average of team 1, bowler 2") == "160"
  tab.click("Save")
  expect problems_in(tab).starts_with("Pasted rows: choose Use these rows, or clear them.")
  tab.type("Pasted rows", "")

  add_match(tab, 3, "Herons", "Otters", "1–2")
  tab.click("Save")
  expect problems_in(tab) == "Match 3: Otters can’t also be in match 1."
  tab.click("Remove match 3")
  tab.type("Lanes of match 2", "13–14")
  tab.click("Save")
  expect problems_in(tab) == "Match 2: lanes 13–14 already have match 1."
  expect saved_in(tab) == tuesday_fours and lines(open_tab("/")) == tuesday_lines

  tabbed = rows_of(tuesday_fours, separator: "\t").filter(row => not row.starts_with("Badgers"))
  paste_rows(tab, tabbed.join("\n").replace("Ann Bell\t150", "Bell, Ann\t155"))
  tab.click("Save")
  expect lines(tab) == tuesday_lines[..1] and handicap_on(tab, "13–14") == "48 pins for the Misfits"
}

test "leaving asks first, just when there's something to lose" {
  tab = editing_tuesday()
  for target in ["Add a team", "Remove team 6", "Close", "League"] { tab.click(target) }
  field = each("House name", "Pasted rows")
  tab.type(field, "Oak")
  tab.press("escape")
  tab.click("Keep editing")
  expect tab.value(field) == "Oak"
  for target in ["Close", "Discard changes", "League"] { tab.click(target) }
  expect tab.value(field) != "Oak"
  tab.type(field, "Oak")
  tab.reload()
  expect tab.browser_messages() == ["Leave site?"] and saved_in(tab) == tuesday_fours
}

test "a save is refused if another tab saved meanwhile, whether or not this one heard" {
  (first, second) = (editing_tuesday(), open_tab("/"))
  first.type("House name", "Oak")
  if each(true, false) {
    for target in ["League", "Save"] { second.click(target) }
  } else {
    stored = first.stored(:unsent, "league") else panic("nothing is saved")
    first.store(:unsent, "league", stored.replace(`"saves":1`, `"saves":2`), is_heard: false)
  }

  first.click("Save")
  expect problems_in(first).starts_with("Another tab has saved the league")
  expect first.value("House name") == "Oak" and saved_in(second) == tuesday_fours
}

test "a league that a full device couldn't store isn't said to be saved" {
  tab = editing_tuesday()
  tab.type("House name", "Maple Bowl East")
  tab.set_storage_full(true)
  tab.click("Save")
  expect problems_in(tab).starts_with("The device couldn’t store the league")
  tab.set_storage_full(false)
  tab.click("Save")
  expect tab.is_visible("The league is saved.") and saved_in(tab)?.house == "Maple Bowl East"
}

test "a league that a second tab saves after the night has begun waits for New night" {
  set_time_limit(120s)
  (first, second) = (open_league(tuesday_fours), open_tab("/"))
  mark_absent(first, "13–14", "Di Evans")
  second.click("League")
  second.type("Average of team 1, bowler 1", "190")
  second.type("Lanes of match 1", "1–2")
  second.type("League time", "12:05")
  second.click("Save")
  for tab in [first, second, first, second] {
    expect text(tab, ".waiting").contains("waits for New night") and wall_clock(tab) == "7:05:00"
    expect handicap_on(tab, "13–14") == "36 pins for the Misfits"
    tab.reload()
  }

  open_lanes(first, "13–14")
  first.click("Undo absence")
  expect text(first, ".handicap b") == "44 pins for the Misfits"
  new_night(first)
  expect wall_clock(second) == "11:55:00"
    and handicap_on(second, "1–2") == "76 pins for the Misfits"
}
