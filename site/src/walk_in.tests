import test_tabs { css, open_tab }
import ./helpers { house_rule, new_night, open_lanes, substitute, text, walk_in }

with test_tabs

test "a walk-in fills the place, and is a substitute until New night" {
  tab = open_tab("/")
  open_lanes(tab, "7–8")
  walk_in(tab, "Lena Ortiz", " Will Young ", "201")
  expect tab.count(css("dialog")) == 0
  expect tab.texts(css(".right .holder"))[2] == "Will Young for Lena Ortiz"
  expect text(tab, ".handicap b") == "72 pins for the Night Owls"
  tab.click("Undo substitute")
  expect text(tab, ".handicap b") == "22 pins for the Night Owls"
  tab.reload()
  expect house_rule(tab, "Substitutes").contains("June Abara (119) and Will Young (201) can each")
  new_night(tab)
  expect house_rule(tab, "Substitutes").contains("and June Abara (119) can each")
}

test "a walk-in who is refused changes nothing, and keeps her typing" {
  (name, average, problem) = each(
    (" ", "150", "The name must have 1 to 30 characters."),
    ("Will Young", "301", "The average must be a whole number from 0 to 300."),
    (
      "ray ortiz",
      "150",
      "ray ortiz is already in tonight’s matches, or among tonight’s substitutes.",
    ),
  )
  tab = open_tab("/")
  open_lanes(tab, "7–8")
  walk_in(tab, "Lena Ortiz", name, average)
  expect text(tab, ".problems") == problem
  expect tab.value("Name") == name and tab.value("Average") == average
  expect tab.stored(:unsent, "league-night") is none
}

test "two tabs can't send in the same walk-in" {
  (door, floor) = (open_tab("/"), open_tab("/"))
  open_lanes(door, "3–4")
  substitute(door, "Dot Kowalski", "Someone else")
  door.type("Name", "Will Young")
  door.type("Average", "150")
  open_lanes(floor, "7–8")
  walk_in(floor, "Ray Ortiz", "Will Young", "201")
  door.click("Send in")
  expect text(door, ".problems").starts_with("Will Young is already")
  door.click("Cancel")
  expect text(door, ".handicap b") == "3 pins for the Gutter Queens"
}
