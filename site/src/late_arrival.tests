import test_tabs { BrowserTab, css, open_tab, wait }
import ./helpers {
  arrive, lines, mark_absent, open_at, open_lanes, open_saved, pass_minutes, sheet_cells, text,
}
import ./league { PairNumber }

with test_tabs

fn bowling_on(lanes: Str) -> BrowserTab {
  tab = open_tab("/")
  open_lanes(tab, lanes)
  tab.click("Roll the first ball")
  tab
}

test "a name and a frame give the sentence, and change the handicap" {
  tab = bowling_on("3–4")
  tab.click("Dot Kowalski came in")
  expect not tab.is_visible("They haven’t started")
  tab.click("Frame 3")
  expect text(tab, "dialog blockquote")
    == "Dot Kowalski arrived in the third frame and catches up, so the handicap changes from "
      + "3 pins for the Gutter Queens to 4 pins for the Pin Pushers."
  tab.click("Done")
  expect text(tab, ".handicap b") == "4 pins for the Pin Pushers"
  expect tab.texts(css(".latecomer b")) == ["Ray Ortiz", "Lena Ortiz", "Walt Nakamura"]
}

test "a wrong frame is changed by tapping the right one" {
  tab = bowling_on("11–12")
  tab.click("Mark Walt Nakamura here")
  tab.click("Frame 3")
  tab.double_click("Frame 4")
  expect text(tab, "dialog blockquote")
    == "Walt Nakamura arrived in the fourth frame, too late to catch up, and takes an absentee "
      + "score of 172, so the handicap stays at 93 pins for the Slow Hooks, and in game two "
      + "becomes 85 pins for the Slow Hooks."
  tab.press("escape")
  expect tab.texts(css(".right .holder"))[3] == "Walt Nakamura absentee until game two"
  tab.click("Undo late arrival")
  expect tab.is_visible("Undo first ball") and tab.is_visible("Walt Nakamura came in")
}

test "a frame records a first ball that she missed, and a changed answer takes that back" {
  tab = open_tab("/")
  tab.click("Dot Kowalski came in")
  tab.click("Frame 5")
  expect lines(tab)[1] == "3–4 Bowling by 6:20 start"
  tab.click("They haven’t started")
  expect text(tab, "dialog blockquote").starts_with("Dot Kowalski is here before the first ball")
  expect lines(tab)[1] == "3–4 Roll call 2:00 left"
}

test "tapping the wrong name leaves no trace" {
  tab = open_tab("/")
  before = tab.screen()
  tab.click("Walt Nakamura came in")
  tab.click("Cancel")
  tab.click("Walt Nakamura came in")
  tab.click(each("They haven’t started", "Frame 1", "Frame 10"))
  tab.click("Wrong person")
  expect tab.screen() == before
}

test "taking back the wrong name keeps a first ball that was recorded earlier" {
  tab = bowling_on("3–4")
  tab.click("Dot Kowalski came in")
  tab.click("Frame 1")
  tab.click("Wrong person")
  expect tab.is_visible("Undo first ball")
}

test "a frame can't start a pair that has no legal lineup" {
  tab = open_tab("/")
  tab.click("Ray Ortiz came in")
  expect tab.is_disabled("Frame 1")
  tab.click("They haven’t started")
  expect text(tab, "dialog blockquote").ends_with("The Turkey Hunters now have a legal lineup.")

  // The pair couldn't have begun without Ray, though it can now.
  expect tab.is_disabled("Frame 1")
}

test "a bowler whom another tab has marked here doesn't start the pair by arriving again" {
  (door, floor) = (open_tab("/"), open_tab("/"))
  door.click("Dot Kowalski came in")
  open_lanes(floor, "3–4")
  floor.click("Mark Dot Kowalski here")
  floor.click("Roll call done")
  door.click("Frame 2")
  expect door.is_visible("That has already been done.")
  expect lines(floor)[1] == "3–4 Legal lineup 2:45 left"
}

test "taking back the wrong name keeps a first ball that another tab has recorded since" {
  (door, floor) = (open_tab("/"), open_tab("/"))
  door.click("Dot Kowalski came in")
  door.click("Frame 2")
  open_lanes(floor, "3–4")
  for target in ["Undo late arrival", "Undo first ball", "Roll the first ball"] {
    floor.click(target)
  }

  door.click("Frame 1")
  door.click("Wrong person")
  expect lines(floor)[1] == "3–4 Bowling 6:20 start"
}

test "another tab's first ball is kept even if that tab has recorded the arrival too" {
  (door, floor) = (open_tab("/"), open_tab("/"))
  door.click("Dot Kowalski came in")
  door.click("Frame 2")
  open_lanes(floor, "3–4")
  for target in ["Undo late arrival", "Undo first ball", "Roll the first ball"] {
    floor.click(target)
  }

  arrive(floor, "Dot Kowalski", 1)
  door.click("Wrong person")
  expect lines(floor)[1] == "3–4 Bowling 6:20 start"
}

// At 7:05, before the clock has run, a frame for Ed Fox has recorded the first ball on lanes 13–14.
fn with_a_frame_for_ed() -> BrowserTab {
  tab = open_at("19:05:00")
  mark_absent(tab, "13–14", "Ed Fox")
  for target in ["Ed Fox came in", "Frame 2"] { tab.click(target) }
  tab
}

test "the wrong name leaves no first ball, even if another tab has started the clock meanwhile" {
  door = with_a_frame_for_ed()
  wait(1m)
  floor = open_tab("/")
  floor.click("Start the clock")
  expect door.is_visible("They haven’t started")
  door.click("Wrong person")
  for tab in [door, floor] { expect lines(tab)[0] == "13–14 Roll call 0:00 left" }
  expect door.is_visible("Ed Fox came in") and door.is_visible("Sub for Ed Fox")
  wait(1s)
  expect lines(door)[0] == "13–14 Roll call 0:01 over"
}

// Each kind of thing that another tab can do without taking a step on lanes 13–14.
const other_business: List<List<Text>> = [
  [],
  ["Start the clock"],
  ["Real time", "Pause"],
  ["10×"],
  ["10×", "Put it right"],
  ["21–22", "Roll the first ball", "Undo first ball"],
]

test "the dialog can take back its first ball, whatever another tab does apart from that pair" {
  set_time_limit(5m)
  door = with_a_frame_for_ed()
  wait(2m)
  floor = open_tab("/")
  for target in other_business[each(0..other_business.size)] {
    if target == "21–22" { open_lanes(floor, target) } else { floor.click(target) }
  }

  if each(false, true) { door.click("Frame 5") }
  is_here = each(false, true)
  door.click(if is_here { "They haven’t started" } else { "Wrong person" })
  expect text(floor, "#line-0 .check") == "Roll call"
  expect floor.is_visible("Ed Fox came in") != is_here
}

test "changing the frame doesn't move the time of the first ball" {
  tab = open_tab("/")
  tab.click("60×")
  tab.click("Dot Kowalski came in")
  tab.click("Frame 2")
  wait(2s)
  tab.click("Frame 3")
  expect lines(tab)[1] == "3–4 Bowling by 6:20 start"
}

// A pair's first ball, as it's given on the board, in the panel and on the start sheet.
fn first_ball_shown(tab: BrowserTab, number: PairNumber) -> List<Text> {
  tab.click(css("#line-{number}"))
  cell = sheet_cells(tab)[number][2]
  [text(tab, "#line-{number} .time"), text(tab, ".first-ball"), cell]
}

test "a first ball that she missed was by a time, and one that she rolled was at it" {
  tab = open_tab("/")
  pass_minutes(tab, 25)
  for target in ["Dot Kowalski came in", "Frame 9", "Frame 2", "Done"] { tab.click(target) }
  open_lanes(tab, "11–12")
  tab.click("Roll the first ball")
  arrive(tab, "Walt Nakamura", 1)

  for _ in ["before a reload", "after it"] {
    expect first_ball_shown(tab, 1) == ["by 6:45 start", "Started by 6:45", "by 6:45"]
    tab.click("1 earlier step")
    expect text(tab, ".earlier li").starts_with("by 6:45 First ball on lanes 3–4")
    expect first_ball_shown(tab, 5) == ["6:45 start", "Started at 6:45", "6:45"]
    tab.click("1 earlier step")
    expect text(tab, ".earlier li").starts_with("6:45 First ball on lanes 11–12")
    tab.reload()
  }
}

test "a first ball that an earlier version saved keeps its plain time, even if a frame recorded it" {
  start = `{"number":1,"at":1500,"act":{"step":"start"}}`
  arrival = `{"number":1,"at":1500,"act":{"step":{"arrive_late":[{"side":"left","position":1},9]}}}`
  tab = open_saved(`{"entries":[` + "{start},{arrival}" + `]}`)
  expect first_ball_shown(tab, 1) == ["6:45 start", "Started at 6:45", "6:45"]
}

// The last two are made in another tab.
type Move = frame | not_started | wrong_person | restart | restart_and_arrive

test "a first ball keeps its true time, and the dialog takes back none but its own" {
  set_time_limit(5m)
  (door, floor) = (open_tab("/"), open_tab("/"))
  open_lanes(floor, "3–4")
  var first_ball: Int? = none, is_from_dialog = false
  for minute, move in [Move.frame, Move.all[each(0..5)], Move.all[each(0..3)]] {
    if door.count(css("dialog")) == 0 { door.click("Dot Kowalski came in") }
    match move {
      :frame => {
        door.click("Frame {minute + 2}")
        if first_ball is none { (first_ball, is_from_dialog) = (minute, true) }
      }
      :not_started | :wrong_person => {
        button = if move == :not_started { "They haven’t started" } else { "Wrong person" }
        if door.is_visible(button) { door.click(button) }
        if is_from_dialog { first_ball = none }
      }
      :restart | :restart_and_arrive => {
        for target in ["Undo late arrival", "Undo first ball", "Roll the first ball"] {
          floor.click(target)
        }

        if move == :restart_and_arrive { arrive(floor, "Dot Kowalski", 1) }

        (first_ball, is_from_dialog) = (minute, false)
      }
    }

    shown = first_ball_shown(floor, 1)
    match first_ball {
      none => expect shown[1..] == ["Roll the first ball", "Not yet"]
      some(at) if is_from_dialog =>
        expect shown == ["by 6:2{at} start", "Started by 6:2{at}", "by 6:2{at}"]
      some(at) => expect shown == ["6:2{at} start", "Started at 6:2{at}", "6:2{at}"]
    }

    pass_minutes(floor, 1)
  }
}

test "whoever is missing is listed by team and lanes, until everyone is here" {
  tab = open_tab("/")
  expect tab.texts(css(".latecomer small"))
    == ["Gutter Queens, 3–4", "Turkey Hunters, 7–8", "Turkey Hunters, 7–8", "Slow Hooks, 11–12"]
  for name in tab.texts(css(".latecomer b")) {
    expect not tab.is_visible("Everyone is here.")
    tab.click("{name} came in")
    tab.click("They haven’t started")
    tab.click("Done")
  }

  expect tab.is_visible("Everyone is here.")
}
