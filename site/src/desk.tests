// The proofs begin at an entry in the journal. These tests cover the way there from each control,
// on every pair.
import json
import test_tabs { BrowserTab, css, open_tab, wait }
import time
import ./handicap { Side }
import ./helpers {
  arrive, invented_lanes, open_lanes, pass_minutes, saved_journal, step_entry, store_night,
  substitute, text, wall_clock,
}
import ./invented { invented_league, teams }

with test_tabs

fn saved_entries(tab: BrowserTab) -> List<Entry> { saved_journal(tab).entries }

fn last_entry(tab: BrowserTab) -> Entry? { saved_entries(tab).last() }

// Opens a pair's panel, with all eight of its bowlers marked here.
fn open_full_pair(number: PairNumber) -> BrowserTab {
  tab = open_tab("/")
  open_lanes(tab, invented_lanes(number))
  for name in tab.texts(css(".holder span")) { tab.click("Mark {name} here") }
  tab
}

test "each of a pair's buttons saves the step that it names, with that pair and the time" {
  number = PairNumber(each(0..6))
  tab = open_full_pair(number)
  for button in [
    "Roll call done",
    "Lineups checked",
    "Lane breakdown",
    "Lanes fixed",
    "Roll the first ball",
    "Undo first ball",
  ] {
    pass_minutes(tab, 1)
    tab.click(button)
  }

  expect saved_entries(tab).filter(it => it.at > 0) == [
    step_entry(number, :finish_roll_call, minute: 1),
    step_entry(number, :begin_practice, minute: 2),
    step_entry(number, :hold, minute: 3),
    step_entry(number, :resume, minute: 4),
    step_entry(number, :start, minute: 5),
    Entry { number, at: 360, act: :undo },
  ]
}

test "each of a team's controls saves a step for the place or the team that it names" {
  set_time_limit(120s)
  (number, side) = (PairNumber(each(0..6)), each(Side.left, :right))
  bowlers = teams[2 * number + Int(side)].bowlers
  tab = open_full_pair(number)
  for position, bowler in bowlers {
    (spot, sub) = (Spot { side, position }, invented_league.substitutes[(number + position) % 4])
    tab.click("Mark {bowler.name} absent")
    expect last_entry(tab) == step_entry(number, :fill(spot, :absentee))
    substitute(tab, bowler.name, "{sub.name}, {sub.average}")
    expect last_entry(tab) == step_entry(number, :fill(spot, :substitute(sub)))
    substitute(tab, bowler.name, "No substitute")
    expect last_entry(tab) == step_entry(number, :fill(spot, :absentee))
    tab.click("Mark {bowler.name} here")
    expect last_entry(tab) == step_entry(number, :fill(spot, :bowler))
    tab.click("Mark {bowler.name} absent")
  }

  tab.click("Record a forfeit")
  tab.click("They concede")
  expect last_entry(tab) == step_entry(number, :forfeit(side))

  for position, bowler in bowlers {
    frame = (4 * number + position) % 10 + 1
    arrive(tab, bowler.name, frame)
    expect last_entry(tab) == step_entry(number, :arrive_late(Spot { side, position }, frame))
  }
}

test "each bowler's Not here saves a correction for that place, with that pair and the time" {
  set_time_limit(120s)
  number = PairNumber(each(0..6))
  tab = open_full_pair(number)
  tab.click("Roll the first ball")
  pass_minutes(tab, 1)
  for side in Side.all {
    for position, bowler in teams[2 * number + Int(side)].bowlers {
      for target in ["Correct {bowler.name}", "Not here"] { tab.click(target) }
      expect last_entry(tab) == step_entry(number, :not_here(Spot { side, position }), minute: 1)
      tab.click("Undo correction")
    }
  }
}

// The taps that lead from the panel of lanes 7–8 to each control that saves an entry.
const ways_to_save: List<List<Text>> = [
  ["Roll call done"],
  ["Roll call done", "Lineups checked"],
  ["Lane breakdown"],
  ["Lane breakdown", "Lanes fixed"],
  ["Lane breakdown", "Roll call done", "Undo roll call"],
  ["Mark Ray Ortiz here"],
  ["Mark Fran Doyle absent"],
  ["Sub for Ray Ortiz", "Gus Lindqvist, 141"],
  ["Sub for Ray Ortiz", "Gus Lindqvist, 141", "Sub for Ray Ortiz", "No substitute"],
  ["Record a forfeit", "They concede"],
  ["Mark Ray Ortiz here", "Roll the first ball"],
  ["Ray Ortiz came in", "They haven’t started"],
  ["Mark Ray Ortiz here", "Lena Ortiz came in", "Frame 2"],
  ["Mark Ray Ortiz here", "Lena Ortiz came in", "Frame 2", "Frame 5"],
  ["Mark Ray Ortiz here", "Lena Ortiz came in", "Frame 2", "They haven’t started"],
  ["Mark Ray Ortiz here", "Lena Ortiz came in", "Frame 2", "Wrong person"],
  ["Mark Ray Ortiz here", "Roll the first ball", "Correct Sue Yoder", "Not here"],
  [
    "Mark Ray Ortiz here",
    "Roll the first ball",
    "Correct Sue Yoder",
    "Not here",
    "Undo correction",
  ],
]

// Begins a fresh night, makes all but the last of the taps, and returns that one.
fn lead_up_to(tab: BrowserTab, taps: [Text]) -> Text {
  store_night(tab, json.encode(Journal {}))
  tab.reload()
  open_lanes(tab, "7–8")
  for target in taps[..taps.size - 1] { tab.click(target) }
  taps[taps.size - 1]
}

test "a double tap on any control saves what a single tap does" {
  set_time_limit(5m)
  tab = open_tab("/")
  for taps in ways_to_save {
    tab.click(lead_up_to(tab, taps))
    expected = saved_entries(tab)
    tab.double_click(lead_up_to(tab, taps))
    expect saved_entries(tab) == expected
  }
}

// All that the page says about each pair, on its line and in its panel.
fn pairs_shown(tab: BrowserTab) -> List<Text> {
  List.filled_by(6, number => {
    open_lanes(tab, invented_lanes(number))
    "{text(tab, "#line-{number}")} {text(tab, ".panel")}"
  })
}

test "an undo on any pair puts that one back, and shows the other five as they were" {
  set_time_limit(120s)
  number = each(0..6)
  tab = open_tab("/")
  fresh = pairs_shown(tab)
  for other in 0..6 {
    open_lanes(tab, invented_lanes(other))
    tab.click("Roll call done")
  }

  var expected = pairs_shown(tab)
  expected[number] = fresh[number]
  open_lanes(tab, invented_lanes(number))
  tab.click("Undo roll call")
  expect pairs_shown(tab) == expected
  tab.reload()
  expect pairs_shown(tab) == expected
}

// Another tab saves an entry while this one is frozen, so this one doesn't hear of it.
fn save_unheard(tab: BrowserTab, unheard: Entry) {
  var newer = saved_journal(tab)
  newer.record(unheard)
  store_night(tab, json.encode(newer), is_heard: false)
}

test "Undo in a tab that has fallen behind doesn't take back a step that it never showed" {
  tab = open_full_pair(0)
  tab.click("Roll call done")
  save_unheard(tab, step_entry(0, :start))
  tab.click("Undo roll call")
  expect tab.is_visible("Undo first ball")
}

test "a tab that missed a breakdown doesn't forfeit a team that still has time" {
  tab = open_tab("/")
  open_lanes(tab, "7–8")
  pass_minutes(tab, 15)
  save_unheard(tab, step_entry(3, :hold, minute: 5))
  tab.click("Record a forfeit")
  expect last_entry(tab) == step_entry(3, :hold, minute: 5)
  tab.click("Record a forfeit")
  expect tab.is_visible("Do the Turkey Hunters concede?")
}

test "in a tab that has fallen behind, any control catches up, says so and saves nothing" {
  set_time_limit(120s)
  tab = open_tab("/")
  for taps in ways_to_save {
    control = lead_up_to(tab, taps)
    save_unheard(tab, step_entry(0, :start))
    expected = saved_entries(tab)
    tab.click(control)
    expect saved_entries(tab) == expected
    expect tab.is_visible(
      "Another tab has changed the night. Look again, and repeat that if need be."
    )
    expect text(tab, "#line-0 .check") == "Bowling"
  }
}

test "steps that a full device couldn't save are kept, and saved once there's room" {
  tab = open_full_pair(0)
  tab.click("Roll call done")
  tab.set_storage_full(true)
  tab.click("Lineups checked")
  tab.click("Lane breakdown")
  expect tab.is_visible("Your changes couldn't be saved on this device.")
  tab.set_storage_full(false)
  tab.click("Lanes fixed")
  steps: List<Step> = [:finish_roll_call, :begin_practice, :hold, :resume]
  expect saved_entries(tab) == steps.map(step => step_entry(0, step))
}

// A test can't set the page's clock, but moving the moment that was saved comes to the same.
fn reopen_with_the_device_put_back(tab: BrowserTab, amount: Duration) {
  stored = json.encode(saved_journal(tab))
  set_at = (stored.cut_text(`"set_at":"`).1 else panic("no moment is saved")).cut('"').0
  moved = (time.parse(set_at) else panic("that isn't a moment")) + amount
  store_night(tab, stored.replace(set_at, "{moved}"), is_heard: false)
  tab.reload()
}

test "the night goes on after the device's clock is put back an hour" {
  tab = open_tab("/")
  tab.click("Rehearse at 10×")
  wait(30s)
  tab.click("Roll call done")
  reopen_with_the_device_put_back(tab, 1h)
  wait(6s)
  tab.click("Pause")
  expect wall_clock(tab) == "6:26:00"
}

test "however far the device is put back, the clock goes on from the last step at its speed" {
  set_time_limit(120s)
  (speed, rate) = each(("Pause", 0), ("Real time", 1), ("10×", 10), ("60×", 60))
  tab = open_full_pair(0)
  tab.click(speed)
  wait(5s)
  tab.click("Lane breakdown")
  reopen_with_the_device_put_back(tab, each(0s, 2s, 5s, 7s, 9000h))
  wait(3s)
  open_lanes(tab, "1–2")
  tab.click("Lanes fixed")
  expect saved_entries(tab).map(it => Int(it.at)) == [5 * rate, 8 * rate]
}
