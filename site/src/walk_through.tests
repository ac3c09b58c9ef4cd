import test_tabs { BrowserTab, css, open_tab }
import ./helpers {
  lines, open_lanes, pass_minutes, send_to_practice, store_league, text, tuesday_fours,
  urgent_lanes,
}

with test_tabs

test "the page leads from each pair to the next" {
  tab = open_tab("/")
  open_lanes(tab, "1–2")
  tab.click("Roll call done")
  expect lines(tab)[0] == "1–2 Legal lineup 1:45 left"
  expect text(tab, ".instruction")
    == "Both lineups are legal. Tell the captains that the handicap is 26 pins for the Split Ends."
  tab.click("Lineups checked")
  expect lines(tab)[0] == "1–2 Practice 10:00 left"
  expect urgent_lanes(tab) == ["3–4"]
  tab.click("On to lanes 3–4")
  expect text(tab, ".panel h2") == "Lanes 3–4"
  tab.press("escape")
  expect tab.count(css(".panel")) == 0 and tab.is_focused(css("#line-1"))
}

test "only the invented league's bowlers are said to have signed in" {
  tab = open_tab("/")
  open_lanes(tab, "1–2")
  expect text(tab, ".instruction").contains("signed in")
  store_league(tab, tuesday_fours)
  expect text(tab, ".instruction")
    == "Call both teams. Everyone begins as here. Tap a name to mark it absent, or here again."
}

test "a short pair goes through practice and grace to the first ball" {
  tab = open_tab("/")
  send_to_practice(tab, "3–4")
  expect text(tab, ".instruction")
    == "Practice runs until 6:30. Anyone who’s missing then has until 6:35."
  pass_minutes(tab, 12)
  expect lines(tab)[1] == "3–4 Grace period 3:00 left"
  expect text(tab, ".checklist [aria-current]") == "Grace period"
  pass_minutes(tab, 3)
  expect lines(tab)[1] == "3–4 First ball 1:00 left"
  tab.click("Roll the first ball")
  expect lines(tab)[1] == "3–4 Bowling 6:35 start"
  expect tab.is_disabled("Started at 6:35") and tab.count(css(".checklist .done")) == 5
}

test "the first ball needs legal lineups, and nothing else" {
  tab = open_tab("/")
  open_lanes(tab, "7–8")
  expect tab.is_disabled("Roll the first ball")
  open_lanes(tab, "3–4")
  expect not tab.is_disabled("Roll the first ball")
}

test "a double tap doesn't skip the lineup check" {
  tab = open_tab("/")
  open_lanes(tab, "1–2")
  tab.double_click("Roll call done")
  expect text(tab, ".checklist [aria-current]") == "Legal lineup"
}

test "a lineup check that's made after the grace period doesn't promise more time" {
  tab = open_tab("/")
  pass_minutes(tab, 15)
  open_lanes(tab, "7–8")
  tab.click("Roll call done")
  expect text(tab, ".instruction").starts_with("The grace period is over.")
}

// On lanes 7–8, these Night Owls are absent, both checks are done, and the Turkey Hunters concede.
fn after_a_concession(absent: [Str]) -> BrowserTab {
  tab = open_tab("/")
  open_lanes(tab, "7–8")
  for name in absent { tab.click("Mark {name} absent") }
  send_to_practice(tab, "7–8")
  tab.click(css(".right footer button"))
  tab.click("They concede")
  tab
}

test "a team that isn't legal keeps its grace when the other concedes" {
  tab = after_a_concession(["Edie Marsh", "Omar Haddad"])
  expect text(tab, ".instruction")
    == "Practice runs until 6:30. The Night Owls have no legal lineup. "
      + "They have until 6:35 to make one."

  pass_minutes(tab, 10)
  expect lines(tab)[3] == "7–8 Grace period 5:00 left"
  expect text(tab, ".instruction")
    == "The Night Owls have no legal lineup. They have until 6:35 to make one."
  expect not tab.is_disabled("Roll the first ball")

  pass_minutes(tab, 5)
  expect lines(tab)[3] == "7–8 Sub or forfeit 1:00 left"
  expect text(tab, ".instruction")
    == "The grace period is over. The Night Owls have no legal lineup. "
      + "Fill a place now, or record the forfeit."
  expect not tab.is_disabled("Roll the first ball")
  tab.click("Record a forfeit")
  expect lines(tab)[3] == "7–8 First ball 1:00 left"
}

test "after a concession, grace lasts until the other team's last place is filled" {
  tab = after_a_concession(["Edie Marsh", "Omar Haddad"])
  pass_minutes(tab, 12)
  tab.click("Mark Edie Marsh here")
  expect lines(tab)[3] == "7–8 Grace period 3:00 left"
  pass_minutes(tab, 1)
  tab.click("Mark Omar Haddad here")
  expect lines(tab)[3] == "7–8 First ball 1:00 left"
}

test "a full team doesn't wait for one that has conceded" {
  tab = after_a_concession([])
  pass_minutes(tab, 10)
  expect lines(tab)[3] == "7–8 First ball 1:00 left"
}
