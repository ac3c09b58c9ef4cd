import json
import test_tabs { BrowserTab, css, open_tab }
import ./helpers {
  Pick, invented_lanes, lines, new_night, open_lanes, open_saved, saved_journal,
  store_earlier_night, store_night,
}
import ./journal { Entry, Journal }
import ./wording { listed }

with test_tabs

const unreadable = "The saved night couldn’t be read, so this is a fresh one. Check every lineup."

// A finished roll call on lanes 3–4, and a repair on lanes 1–2, which had no breakdown.
const stray_repair = `{"entries":[{"number":1,"at":0,"act":{"step":"finish_roll_call"}},`
  + `{"number":0,"at":0,"act":{"step":"resume"}}]}`

fn check_lanes(named: Str) -> Text {
  "Part of the saved night broke the rules, and was passed over. Check lanes {named}."
}

fn notices(tab: BrowserTab) -> List<Text> { tab.texts(css(".notice p")) }

test "an unreadable save gives a fresh night, and says so until she dismisses that" {
  tab = open_saved("garbage")
  expect lines(tab)[0] == "1–2 Roll call 1:00 left" and notices(tab) == [unreadable]
  open_lanes(tab, "1–2")
  tab.click("Roll call done")
  expect notices(tab) == [unreadable]
  tab.click("Dismiss")
  expect notices(tab).is_empty()
  tab.reload()
  expect lines(tab)[0] == "1–2 Legal lineup 1:45 left" and notices(tab).is_empty()
}

test "a saved entry that the rules refuse is passed over, and its lanes are named" {
  tab = open_saved(stray_repair)
  expect lines(tab)[..2] == ["1–2 Roll call 1:00 left", "3–4 Legal lineup 2:45 left"]
  expect notices(tab) == [check_lanes("1–2")]
}

test "an unreadable save doesn't bring back a night that an earlier version left behind" {
  tab = open_saved("garbage")
  store_earlier_night(tab, `{"entries":[{"number":0,"at":0,"act":{"step":"start"}}]}`)
  tab.reload()
  expect lines(tab)[0] == "1–2 Roll call 1:00 left" and notices(tab) == [unreadable]
}

test "each way of being unreadable is announced, whichever version saved the night" {
  damaged = each(
    "",
    "null",
    "[]",
    stray_repair.first_bytes(70),
    stray_repair.replace(`"number":1`, `"number":6`),
    stray_repair.replace(`"at":0`, `"at":-1`),
    `{"entries":[{"number":0,"at":-1,"act":{"step":"hold"}}]}`,
    `{"entries":[{"number":9,"at":0,"act":"undo"}]}`,
    `{"clock":{"set_to":-1}}`,
    stray_repair.replace("resume", "reboot"),
  )
  tab = open_tab("/")
  fresh = lines(tab)
  expect notices(tab).is_empty()
  if each(false, true) {
    store_earlier_night(tab, damaged, is_heard: false)
  } else {
    store_night(tab, damaged, is_heard: false)
  }

  tab.reload()
  expect lines(tab) == fresh and notices(tab) == [unreadable]
  tab.click("Dismiss")
  tab.reload()
  expect notices(tab).is_empty()
}

test "exactly the lanes with a refused entry are named, and a sound save has no notice" (
  generated: List<(Entry, Pick)>,
) {
  set_time_limit(120s)

  // Any other pair or time makes an invented night unreadable, as the test above shows.
  entries = generated.map(((entry, pick)) => Entry {
    ..pick.entry(entry),
    number: entry.number % 6,
    at: entry.at.abs(),
  })

  var sound = Journal {}, is_damaged = [false; 6]
  for entry in entries {
    sound.record(entry) catch _ { is_damaged[entry.number] = true }
  }

  var named = List<Text>()
  for number in 0..6 {
    if is_damaged[number] { named.push(invented_lanes(number)) }
  }

  tab = open_saved(json.encode(sound))
  board = lines(tab)
  expect notices(tab).is_empty()
  if named.is_empty() { return }
  store_night(tab, json.encode(Journal { entries }))
  expect lines(tab) == board and notices(tab) == [check_lanes(listed(named))]
}

test "a notice stays in every tab and after a reload, until it's dismissed or the night cleared" {
  (saved, notice) = each((Text("garbage"), Text(unreadable)), (stray_repair, check_lanes("1–2")))
  tab = open_saved(saved)
  for target in ["Start the clock", "Roll call done", "Undo roll call"] { tab.click(target) }
  tab.reload()
  other = open_tab("/")
  expect notices(tab) == [notice] and notices(other) == [notice]

  if each(true, false) { other.click("Dismiss") } else { new_night(other) }

  other.reload()
  expect notices(tab).is_empty() and notices(other).is_empty()
}

test "dismissing a notice doesn't hide damage that comes later, or that it didn't show" {
  tab = open_saved(stray_repair)
  tab.click("Dismiss")
  var newer = saved_journal(tab)
  newer.entries.push(Entry { number: 2, at: 0, act: :undo })
  store_night(tab, json.encode(newer))
  expect notices(tab) == [check_lanes("5–6")]

  store_night(tab, "garbage", is_heard: false)
  tab.click("Dismiss")
  expect notices(tab) == [unreadable]
}
