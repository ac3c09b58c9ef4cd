import test_tabs { BrowserTab, css, open_tab }
import ./helpers { lines, open_lanes }

with test_tabs

const unreadable = "The saved night couldn’t be read, so this is a fresh one. Check every lineup."

// A finished roll call on lanes 3–4, and a repair on lanes 1–2, which had no breakdown.
const stray_repair = `{"entries":[{"number":1,"at":0,"act":{"step":"finish_roll_call"}},`
  + `{"number":0,"at":0,"act":{"step":"resume"}}]}`

fn check_lanes(named: Str) -> Text {
  "Part of the saved night broke the rules, and was passed over. Check lanes {named}."
}

fn notices(tab: BrowserTab) -> List<Text> { tab.texts(css(".notice p")) }

fn open_saved(saved: Str) -> BrowserTab {
  tab = open_tab("/")
  tab.store(:unsent, "league-night", saved, is_heard: false)
  tab.reload()
  tab
}

test "an unreadable save gives a fresh night, and says so until she dismisses that" {
  tab = open_saved("garbage")
  expect lines(tab)[0] == "1–2 Roll call 1:00 left" and notices(tab) == [unreadable]
  open_lanes(tab, "1–2")
  tab.click("Roll call done")
  expect notices(tab) == [unreadable]
  tab.click("Dismiss")
  expect notices(tab).is_empty()
  tab.reload()
  expect lines(tab)[0] == "1–2 Legal lineup 1:45 left" and notices(tab).is_empty()
}

test "a saved entry that the rules refuse is passed over, and its lanes are named" {
  tab = open_saved(stray_repair)
  expect lines(tab)[..2] == ["1–2 Roll call 1:00 left", "3–4 Legal lineup 2:45 left"]
  expect notices(tab) == [check_lanes("1–2")]
}

test "an unreadable save doesn't bring back a night that an earlier version left behind" {
  tab = open_saved("garbage")
  tab.store(:local, "league-night", `{"entries":[{"number":0,"at":0,"act":{"step":"start"}}]}`)
  tab.reload()
  expect lines(tab)[0] == "1–2 Roll call 1:00 left" and notices(tab) == [unreadable]
}
