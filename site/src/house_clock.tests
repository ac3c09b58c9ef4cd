import json
import test_tabs { css, wait }
import ./helpers {
  lines, mark_absent, new_night, open_at, open_lanes, send_to_practice, sheet_row, store_league,
  store_night, stored_night, text, tuesday_fours, wall_clock,
}
import ./invented { invented_league }

const evening = Moment.from_seconds(1_800_000_000)

test "the clock runs at each speed in turn, and loses no fraction of a second between them" {
  var clock = HouseClock()
  expect clock.read(evening) == 0 and clock.is_as_new()
  clock.set_speed(:real, evening)
  clock.set_speed(:fast, evening + 2500ms)
  clock.set_speed(:fastest, evening + 3550ms)
  clock.set_speed(:paused, evening + 4550ms)
  expect clock.read(evening + 1h) == 73 and not clock.is_as_new()
}

test "the clock stops at closing time, and doesn't run back past where it was set" {
  var clock = HouseClock()
  clock.set_speed(:fastest, evening)
  expect time_of_day(clock.read(evening + 9000h), invented_league) == "10:00"
  expect clock.read(evening - 1h) == 0
}

expect time_of_day(0, invented_league) == "6:20"
  and time_of_day(599, invented_league) == "6:29"
  and time_of_day(2700, invented_league) == "7:05"

expect exact_time_of_day(900, invented_league) == "6:35"
  and exact_time_of_day(905, invented_league) == "6:35:05"

expect stopwatch(0) == "0:00" and stopwatch(245) == "4:05" and stopwatch(3845) == "1:04:05"

test "the time of day goes by league time, through noon and midnight" {
  (minutes, expected) = each(
    (8 * 60, "7:50 8:00 11:30"),
    (12 * 60 + 5, "11:55 12:05 3:35"),
    (20 * 60 + 31, "8:21 8:31 12:01"),
    (22 * 60, "9:50 10:00 1:30"),
  )
  league = League { ..invented_league, time: minutes }
  expect [0, 600, closing_time].map(seconds => time_of_day(seconds, league)).join(" ") == expected
}

const too_far =
  "You can start the clock from 6:15 to 8:15, within an hour of league time. That’s 7:15 pm."

test "her clock starts at the device's time, within an hour of league time" with test_tabs {
  (utc, reading) = each(
    ("07:15:00", ""),
    ("18:14:59.999", ""),
    ("18:15:00", "6:15:00"),
    ("19:04:59.500", "7:04:59"),
    ("20:15:00", "8:15:00"),
    ("20:15:01", ""),
  )
  tab = open_at(utc)
  tab.click(each("Start the clock", "Real time"))
  is_refused = reading.is_empty()
  expect tab.is_visible(too_far) == is_refused and tab.is_visible("Rehearse at 10×") == is_refused
  expect wall_clock(tab) == if is_refused { "7:05:00" } else { reading }
}

test "a morning league's clock can be started from an hour before league time" with test_tabs {
  set_time_limit(120s)
  tab = open_at("07:59:00")
  store_league(tab, League { ..tuesday_fours, time: 9 * 60 })
  tab.click("Start the clock")
  expect tab.is_visible(
    "You can start the clock from 8:00 to 10:00, within an hour of league time. That’s 9:00 am."
  )

  wait(1m)
  tab.click("Real time")
  expect text(tab, ".wall-clock span") == "1:00:00 to league time"
  expect lines(tab)[0] == "13–14 Roll call 51:00 left"
}

test "the device's time of day is in its own zone" with test_tabs {
  (utc, zone) = each(("00:10:00", "America/New_York"), ("13:40:00", "Asia/Kolkata"))
  tab = open_at(utc, zone: zone)
  tab.click("Start the clock")
  expect wall_clock(tab) == "7:10:00"
}

test "after an early start, the pairs still count from ten to league time" with test_tabs {
  set_time_limit(120s)
  tab = open_at("18:14:59")
  mark_absent(tab, "13–14", "Di Evans")
  tab.click("Start the clock")
  expect tab.is_visible(too_far)
  wait(43m + 31s)
  tab.click("Start the clock")
  tab.reload()
  expect wall_clock(tab) == "6:58:30" and lines(tab)[0] == "13–14 Roll call 7:30 left"
  send_to_practice(tab, "13–14")
  expect lines(tab)[0] == "13–14 Practice 16:30 left"
  tab.click("2 earlier steps")
  expect tab.texts(css(".earlier li"))[1].starts_with("6:58 Di Evans isn’t here")

  wait(6m + 29s)
  tab.click("Lane breakdown")
  expect tab.is_visible(
    "A breakdown can’t be recorded until 7:05, since it costs no practice before then."
  )
  wait(1s)
  for target in ["Lane breakdown", "Undo breakdown"] { tab.click(target) }
  wait(1m)
  tab.click("Lane breakdown")
  wait(55s)
  tab.click("Lanes fixed")
  wait(9m)
  expect wall_clock(tab) == "7:15:55" and lines(tab)[0] == "13–14 Grace period 5:00 left"
  expect text(tab, ".instruction").contains("until 7:20:55")
}

test "a late start by Real time finds the pairs late, and asks before it runs fast" with test_tabs {
  tab = open_at("19:17:00")
  tab.click("Real time")
  expect text(tab, ".panel h2") == "Lanes 13–14"
  mark_absent(tab, "13–14", "Di Evans")
  send_to_practice(tab, "13–14")
  expect lines(tab) == ["13–14 Grace period 3:00 left", "21–22 Roll call 10:00 over"]
  for target in ["60×", "No, leave it", "Pause"] { tab.click(target) }
  wait(2h)
  tab.click("Real time")
  expect wall_clock(tab) == "7:17:00"
}

test "a dry run begins at ten to league time, and Real time only slows it" with test_tabs {
  tab = open_at("14:00:00")
  tab.click("60×")
  wait(1s)
  expect wall_clock(tab) == "7:06:00"
  tab.click("Real time")
  wait(1s)
  tab.click("10×")
  wait(1s)
  expect wall_clock(tab) == "7:06:11"
}

test "a breakdown that an earlier version saved before the start stays as it was" with test_tabs {
  set_time_limit(120s)
  (utc, line) = each(
    ("19:02:00", "13–14 Roll call 2:00 left"),
    ("19:04:00", "13–14 Roll call 1:00 left"),
    ("19:10:00", "13–14 Roll call 4:00 over"),
  )
  tab = open_at(utc)
  hold = `{"number":0,"at":0,"act":{"step":"hold"}}`
  store_night(tab, `{"league":` + json.encode(tuesday_fours) + `,"entries":[` + hold + `]}`)
  tab.reload()
  expect lines(tab)[0] == "13–14 Roll call 1:00 left, held"
  tab.click("Start the clock")
  wait(2m)
  open_lanes(tab, "13–14")
  tab.click("Lanes fixed")
  expect lines(tab)[0] == line and tab.count(css(".notice")) == 0
}

const start_first = "Start the clock first, and then record the breakdown."

test "on her league, a breakdown waits for the clock, and then costs no practice" with test_tabs {
  set_time_limit(120s)
  tab = open_at("19:05:00")
  send_to_practice(tab, "13–14")
  saved = stored_night(tab)
  tab.click("Lane breakdown")
  expect tab.is_visible(start_first) and stored_night(tab) == saved

  tab.click("Start the clock")
  open_lanes(tab, "13–14")
  tab.click("Lane breakdown")
  wait(10m)
  tab.click("Lanes fixed")
  expect sheet_row(tab, 0) == "Not yet | 44 pins for the Misfits | Held for 10:00."
  expect text(tab, ".instruction").starts_with("Practice runs until 7:25")
}

test "a breakdown that's refused doesn't begin the night, and a dry run takes one" with test_tabs {
  tab = open_at("14:00:00")
  open_lanes(tab, "13–14")
  tab.click("Lane breakdown")
  expect tab.is_visible(start_first) and stored_night(tab) is none
  expect tab.is_visible("Rehearse at 10×")
  for target in ["10×", "Lane breakdown"] { tab.click(target) }
  expect tab.is_visible("Lanes fixed")
}

test "a tab that missed the start doesn't start the clock again" with test_tabs {
  tab = open_at("19:00:00")
  for target in ["Start the clock", "Roll call done", "Pause"] { tab.click(target) }
  started = stored_night(tab)
  new_night(tab)
  wait(10m)
  store_night(tab, started, is_heard: false)
  tab.click(each("Start the clock", "Real time"))
  expect wall_clock(tab) == "7:00:00"
}
