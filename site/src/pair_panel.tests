import test_tabs { BrowserTab, css, open_tab, wait }
import ./helpers {
  lines, open_lanes, pass_minutes, pass_seconds, send_to_practice, substitute, text, urgent_lanes,
  wall_clock,
}

with test_tabs

test "a breakdown holds one pair's clock while the rest run on" {
  tab = open_tab("/")
  send_to_practice(tab, "1–2")
  send_to_practice(tab, "3–4")
  pass_minutes(tab, 1)
  tab.click("Lane breakdown")
  pass_minutes(tab, 3)
  expect lines(tab)[..2] == ["1–2 Practice 6:00 left", "3–4 Practice 9:00 left, held"]
  tab.click("Lanes fixed")
  expect text(tab, ".instruction")
    == "Practice runs until 6:33. Anyone who’s missing then has until 6:38."
  pass_minutes(tab, 7)
  expect lines(tab)[..2] == ["1–2 First ball 0:00 left", "3–4 Practice 2:00 left"]
}

fn after_a_breakdown(seconds: Int) -> BrowserTab {
  tab = open_tab("/")
  send_to_practice(tab, "7–8")
  tab.click("Lane breakdown")
  pass_seconds(tab, seconds)
  tab.click("Lanes fixed")
  tab
}

test "after a breakdown of 55 seconds, each deadline gives its seconds" {
  tab = after_a_breakdown(55)
  expect text(tab, ".instruction")
    == "Practice runs until 6:30:55. Anyone who’s missing then has until 6:35:55."
  pass_minutes(tab, 14)
  pass_seconds(tab, 10)
  expect wall_clock(tab) == "6:35:05"
  expect lines(tab)[3] == "7–8 Grace period 0:50 left"
  expect text(tab, ".instruction")
    == "The Turkey Hunters have no legal lineup. They have until 6:35:55 to make one."
  tab.click("Record a forfeit")
  expect tab.is_visible("They still have until 6:35:55 to make a legal lineup.")
}

test "after a breakdown of a whole minute, no deadline gives seconds" {
  expect text(after_a_breakdown(60), ".instruction")
    == "Practice runs until 6:31. Anyone who’s missing then has until 6:36."
}

test "the accent passes over a held pair, and an undone breakdown never happened" {
  tab = open_tab("/")
  open_lanes(tab, "1–2")
  tab.click("Lane breakdown")
  expect urgent_lanes(tab) == ["3–4"]
  pass_minutes(tab, 2)
  tab.click("Undo breakdown")
  expect lines(tab)[0] == "1–2 Roll call 1:00 over" and urgent_lanes(tab) == ["1–2"]
}

test "undo takes back this pair's latest step, and leaves a later one elsewhere" {
  tab = open_tab("/")
  open_lanes(tab, "3–4")
  tab.click("Roll call done")
  substitute(tab, "Dot Kowalski", "Marv Delaney, 188")
  expect text(tab, "blockquote")
    == "Marv Delaney bowls for Dot Kowalski on an average of 188, so the handicap changes from "
      + "3 pins for the Gutter Queens to 21 pins for the Pin Pushers."
  tab.click("1 earlier step")
  expect text(tab, ".earlier li")
    == "6:20 Roll call is done on lanes 3–4, and we’re missing Dot Kowalski."

  send_to_practice(tab, "5–6")
  tab.reload()
  open_lanes(tab, "3–4")
  tab.click("Undo substitute")
  expect text(tab, ".handicap b") == "3 pins for the Gutter Queens"
  tab.click("Undo roll call")
  expect lines(tab)[1..3] == ["3–4 Roll call 2:00 left", "5–6 Practice 10:00 left"]
  expect tab.is_disabled("Undo") and tab.count(css("blockquote")) == 0
}

test "a double tap on Undo doesn't cost a pair the time that it was held" {
  tab = open_tab("/")
  send_to_practice(tab, "7–8")
  tab.click("Lane breakdown")
  pass_minutes(tab, 15)
  tab.click("Lanes fixed")
  tab.double_click("Undo repair")
  expect lines(tab)[3] == "7–8 Practice 10:00 left, held"
}

test "an undo that would take another pair's substitute is refused, with the reason" {
  tab = open_tab("/")
  open_lanes(tab, "3–4")
  substitute(tab, "Dot Kowalski", "Marv Delaney, 188")
  tab.click("Mark Dot Kowalski here")
  open_lanes(tab, "7–8")
  substitute(tab, "Ray Ortiz", "Marv Delaney, 188")
  open_lanes(tab, "3–4")
  tab.click("Undo arrival")
  expect tab.is_visible("Marv Delaney is now on lanes 7–8, and can’t bowl in two places.")
  expect tab.is_visible("Mark Dot Kowalski absent")
}

test "two tabs work on the same night" {
  (desk_tab, floor_tab) = (open_tab("/"), open_tab("/"))
  open_lanes(desk_tab, "7–8")
  desk_tab.click("Record a forfeit")
  open_lanes(floor_tab, "7–8")
  floor_tab.click("Mark Ray Ortiz here")
  floor_tab.click("Real time")
  desk_tab.click("They concede")
  expect desk_tab.is_visible("A team with a legal lineup doesn’t forfeit.")
  wait(5500ms)
  expect lines(desk_tab)[0] == "1–2 Roll call 0:55 left" and lines(floor_tab) == lines(desk_tab)
}

test "a pair's earlier steps are listed with their times, newest first" {
  tab = open_tab("/")
  send_to_practice(tab, "7–8")
  pass_minutes(tab, 15)
  for target in ["Record a forfeit", "Lane breakdown", "Lanes fixed", "Roll the first ball"] {
    tab.click(target)
    pass_minutes(tab, 1)
  }

  tab.click("5 earlier steps")
  expect tab.texts(css(".earlier li")) == [
    "6:37 The breakdown on lanes 7–8 is fixed, and their clock goes on from where it stopped.",
    "6:36 There’s a breakdown on lanes 7–8, so their clock is held until it’s fixed.",
    "6:35 The Turkey Hunters have no legal lineup, and forfeit game one.",
    "6:20 Lineups are checked on lanes 7–8, where the handicap is 22 pins for the Night Owls.",
    "6:20 Roll call is done on lanes 7–8, and we’re missing Ray Ortiz and Lena Ortiz.",
  ]
}
