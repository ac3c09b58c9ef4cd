import test_tabs { BrowserTab, css, open_tab }
import ./helpers {
  handicap_on, house_rule, mark_absent, new_night, open_lanes, open_league, stored_night,
  substitute, text, tuesday_fours, walk_in,
}

with test_tabs

test "a walk-in fills the place, and is a substitute until New night" {
  tab = open_tab("/")
  open_lanes(tab, "7–8")
  walk_in(tab, "Lena Ortiz", " Will Young ", "201")
  expect tab.count(css("dialog")) == 0
  expect tab.texts(css(".right .holder"))[2] == "Will Young for Lena Ortiz"
  expect text(tab, ".handicap b") == "72 pins for the Night Owls"
  tab.click("Undo substitute")
  expect text(tab, ".handicap b") == "22 pins for the Night Owls"
  tab.reload()
  expect house_rule(tab, "Substitutes").contains("June Abara (119) and Will Young (201) can each")
  new_night(tab)
  expect house_rule(tab, "Substitutes").contains("and June Abara (119) can each")
}

test "a walk-in who is refused changes nothing, and keeps her typing" {
  (name, average, problem) = each(
    (" ", "150", "The name must have 1 to 30 characters."),
    ("Will Young", "301", "The average must be a whole number from 0 to 300."),
    (
      "ray ortiz",
      "150",
      "ray ortiz is already in tonight’s matches, or among tonight’s substitutes.",
    ),
  )
  tab = open_tab("/")
  open_lanes(tab, "7–8")
  walk_in(tab, "Lena Ortiz", name, average)
  expect text(tab, ".problems") == problem
  expect tab.value("Name") == name and tab.value("Average") == average
  expect stored_night(tab) is none
}

test "two tabs can't send in the same walk-in" {
  (door, floor) = (open_tab("/"), open_tab("/"))
  open_lanes(door, "3–4")
  substitute(door, "Dot Kowalski", "Someone else")
  expect door.is_focused("Name")
  door.type("Name", "Will Young")
  door.type("Average", "150")
  open_lanes(floor, "7–8")
  walk_in(floor, "Ray Ortiz", "Will Young", "201")
  door.click("Send in")
  expect text(door, ".problems").starts_with("Will Young is already")
  door.click("Cancel")
  expect text(door, ".handicap b") == "3 pins for the Gutter Queens"
}

test "on her league, a walk-in can move to another pair, and a bowler with a bye can walk in" {
  set_time_limit(120s)
  tab = open_league(tuesday_fours)
  mark_absent(tab, "13–14", "Ed Fox")
  walk_in(tab, "Ed Fox", "Will Young", "201")
  expect text(tab, "blockquote")
    == "Will Young bowls for Ed Fox on an average of 201, so the handicap changes from "
      + "52 pins for the Misfits to 4 pins for the Otters."

  mark_absent(tab, "21–22", "Mo Nash")
  tab.click("Sub for Mo Nash")
  expect tab.is_disabled("Will Young, 201 (on lanes 13–14)")
  tab.press("escape")
  for name in ["will young", "Zoe Park", "Ann Bell"] {
    walk_in(tab, "Mo Nash", name, "150")
    expect text(tab, ".problems").starts_with("{name} is already")
    tab.click("Cancel")
  }

  open_lanes(tab, "13–14")
  tab.click("Undo substitute")
  tab.reload()
  open_lanes(tab, "21–22")
  substitute(tab, "Mo Nash", "Will Young, 201")
  expect text(tab, ".handicap b") == "127 pins for the Badgers"
  open_lanes(tab, "13–14")
  walk_in(tab, "Ed Fox", "Quin Sims", "151")
  expect text(tab, ".handicap b") == "35 pins for the Misfits"
  new_night(tab)
  expect house_rule(tab, "Substitutes").starts_with("Zoe Park (172) can fill")
}

// The Tuesday Fours, with Uma Vale sent in for Ed Fox on 15 in place of 150.
fn with_uma_mistyped() -> BrowserTab {
  tab = open_league(tuesday_fours)
  mark_absent(tab, "13–14", "Ed Fox")
  walk_in(tab, "Ed Fox", "Uma Vale", "15")
  expect text(tab, ".handicap b") == "144 pins for the Misfits"
  tab
}

fn sub_menu(tab: BrowserTab, missing: Str) -> Text {
  tab.click("Sub for {missing}")
  choices = tab.texts(css("[role=menuitem]")).join(" | ")
  tab.press("escape")
  choices
}

test "a walk-in's mistyped average is mended by entering her again, after an undo or without one" {
  set_time_limit(120s)
  tab = with_uma_mistyped()
  if each(true, false) { tab.click("Undo substitute") }
  walk_in(tab, "Ed Fox", "Uma Vale", "150")
  for _ in ["before a reload", "after it"] {
    expect handicap_on(tab, "13–14") == "36 pins for the Misfits"
    expect house_rule(tab, "Substitutes").starts_with("Zoe Park (172) and Uma Vale (150) can each")
    expect sub_menu(tab, "Ed Fox")
      == "Zoe Park, 172 | Uma Vale, 150 (on lanes 13–14) | Someone else | No substitute"
    tab.reload()
  }
}

test "an undo brings back a walk-in's old average, though she's listed as she was entered last" {
  set_time_limit(120s)
  tab = with_uma_mistyped()
  walk_in(tab, "Ed Fox", "UMA VALE", "150")
  tab.click("Undo substitute")
  expect text(tab, ".handicap b") == "144 pins for the Misfits"
  expect sub_menu(tab, "Ed Fox")
    .starts_with("Zoe Park, 172 | UMA VALE, 150 (on lanes 13–14) | Some")
  walk_in(tab, "Ed Fox", "Uma Vale", "15")
  expect sub_menu(tab, "Ed Fox").starts_with("Zoe Park, 172 | Uma Vale, 15 (on lanes 13–14) | Some")
}

test "a walk-in who has moved to another pair on a new average can't be brought back" {
  set_time_limit(120s)
  tab = with_uma_mistyped()
  substitute(tab, "Ed Fox", "No substitute")
  mark_absent(tab, "21–22", "Mo Nash")
  walk_in(tab, "Mo Nash", "Uma Vale", "150")
  expect text(tab, ".handicap b") == "168 pins for the Badgers"
  open_lanes(tab, "13–14")
  tab.click("Undo absence")
  expect tab.is_visible("Uma Vale is now on lanes 21–22, and can’t bowl in two places.")
  for name in ["Uma Vale", "Zoe Park", "Ann Bell"] {
    walk_in(tab, "Ed Fox", name, "160")
    expect text(tab, ".problems").starts_with("{name} is already")
    tab.click("Cancel")
  }

  expect text(tab, ".handicap b") == "52 pins for the Misfits"
}

test "on her league, a walk-in with an invented substitute's name is like any other" {
  set_time_limit(120s)
  tab = open_league(tuesday_fours)
  mark_absent(tab, "13–14", "Ed Fox")
  walk_in(tab, "Ed Fox", "Marv Delaney", "100")
  expect text(tab, ".handicap b") == "76 pins for the Misfits"
  tab.reload()
  expect handicap_on(tab, "13–14") == "76 pins for the Misfits"

  walk_in(tab, "Ed Fox", "Marv Delaney", "100")
  expect tab.is_visible("2 earlier steps")
  expect text(tab, "blockquote").ends_with("the handicap stays at 76 pins for the Misfits.")

  tab.click("Mark Fay Gill absent")
  walk_in(tab, "Fay Gill", "marv delaney", "188")
  expect text(tab, ".problems").starts_with("marv delaney is already")
  for target in ["Cancel", "Mark Ed Fox here"] { tab.click(target) }
  expect text(tab, "blockquote")
    == "Ed Fox is here before the first ball and takes over from Marv Delaney, so the handicap "
      + "drops from 84 to 52 pins for the Misfits."
}
