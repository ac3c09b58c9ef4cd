import test_tabs { BrowserTab, css, open_tab, wait }
import time
import ./helpers {
  lines, mark_absent, open_at, send_to_practice, sheet_row, store_night, stored_night, text,
  wall_clock,
}
import ./house_clock { stopwatch }

with test_tabs

// How far behind the page says that its clock is, if it does.
fn said_behind(tab: BrowserTab) -> Text? {
  figure = tab.texts(css(".behind b")).first()
  expect tab.is_visible("Put it right") == (figure is not none)
  figure
}

test "a clock that was paused says how far behind it is, and can be put right" {
  set_time_limit(120s)
  tab = open_at("19:05:00")
  tab.click("Start the clock")
  mark_absent(tab, "13–14", "Ed Fox")
  send_to_practice(tab, "13–14")
  tab.click("Pause")
  wait(59s)
  expect said_behind(tab) is none
  wait(1s)
  expect said_behind(tab) == "1:00"
  wait(5m)
  tab.click("Real time")
  wait(6m)
  expect wall_clock(tab) == "7:11:00"
  expect text(tab, ".behind p") == "This clock is 6:00 behind the device’s."

  tab.click("Put it right")
  expect wall_clock(tab) == "7:17:00" and lines(tab)[0] == "13–14 Grace period 3:00 left"
  expect said_behind(tab) is none
  tab.click("2 earlier steps")
  expect tab.texts(css(".earlier li"))[1].starts_with("7:05 Ed Fox isn’t here")
  tab.click("Roll the first ball")
  expect lines(tab)[0] == "13–14 Bowling 7:17 start"
}

// Lanes 13–14 break down in practice at 7:07, and she pauses at 7:08.
fn paused_in_a_breakdown() -> BrowserTab {
  tab = open_at("19:05:00")
  tab.click("Start the clock")
  send_to_practice(tab, "13–14")
  wait(2m)
  tab.click("Lane breakdown")
  wait(1m)
  tab.click("Pause")
  tab
}

test "a held pair loses nothing when the clock is put right" {
  set_time_limit(120s)
  tab = paused_in_a_breakdown()
  wait(4m)
  expect text(tab, ".behind p")
    == "This clock is 4:00 behind the device’s. See to that before you record a repair."
  for target in ["Put it right", "Lanes fixed"] { tab.click(target) }
  expect lines(tab) == ["13–14 Practice 8:00 left", "21–22 Roll call 5:00 over"]
  expect sheet_row(tab, 0) == "Not yet | 44 pins for the Misfits | Held for 5:00."
}

test "a repair on a clock that's behind costs the paused minutes, until it's recorded again" {
  set_time_limit(120s)
  tab = paused_in_a_breakdown()
  wait(4m)
  for target in ["Lanes fixed", "Put it right"] { tab.click(target) }
  expect lines(tab)[0] == "13–14 Practice 4:00 left"
  expect sheet_row(tab, 0) == "Not yet | 44 pins for the Misfits | Held for 1:00."

  for target in ["Undo repair", "Lanes fixed"] { tab.click(target) }
  expect lines(tab)[0] == "13–14 Practice 8:00 left"
  expect sheet_row(tab, 0) == "Not yet | 44 pins for the Misfits | Held for 5:00."
}

test "the notice goes once the device is more than an hour past league time" {
  set_time_limit(120s)
  paused_in_a_breakdown().close()
  wait(67m)
  tab = open_tab("/")
  expect said_behind(tab) == "1:07:00"
  wait(1s)
  expect said_behind(tab) is none and wall_clock(tab) == "7:08:00"
}

test "a dry run that's put right counts as begun by Start the clock" {
  tab = open_at("19:12:00.700")
  tab.click("10×")
  wait(1s)
  tab.click("Put it right")
  tab.reload()
  wait(2s)
  expect wall_clock(tab) == "7:12:03"
  tab.click("60×")
  expect tab.is_visible("Yes, run at 60×")
}

test "the figure holds still in real time, though the two clocks' seconds don't turn together" {
  tab = open_at("19:05:00")
  for target in ["Start the clock", "Pause"] { tab.click(target) }
  wait(60500ms)
  tab.click("Real time")
  always(() => tab.texts(css(".behind b")) == ["1:00"], () => wait(2s))
}

test "neither the invented league nor a rehearsal is ever said to be behind" {
  set_time_limit(120s)
  tab = open_at("19:05:00")
  is_rehearsal = each(true, false)
  if not is_rehearsal { tab.store(:unsent, "league", none) }
  tab.click(if is_rehearsal { "Rehearse at 10×" } else { "Start the clock" })
  wait(1s)
  tab.click("Pause")
  wait(5m)
  tab.reload()
  expect lines(tab).size == 6 and said_behind(tab) is none
}

test "a tab that missed a fast run doesn't put the clock back" {
  set_time_limit(120s)
  tab = paused_in_a_breakdown()
  paused = stored_night(tab)
  for target in ["60×", "Yes, run at 60×"] { tab.click(target) }
  wait(10s)
  tab.click("Pause")
  ahead = stored_night(tab)
  store_night(tab, paused)
  wait(1m)
  store_night(tab, ahead, is_heard: false)
  tab.click("Put it right")
  expect wall_clock(tab) == "7:18:00" and stored_night(tab) == ahead
}

// In seconds since midnight. All of these tests are in the evening.
fn time_shown(tab: BrowserTab) -> Int {
  parts =
    wall_clock(tab).split(':').list().map(part => part.to_int() else panic("that isn't a time"))
  (12 + parts[0]) * 3600 + parts[1] * 60 + parts[2]
}

fn device_time() -> Int { time.time_of_day(Clock.now()).ms_since_midnight() / 1000 }

test "however her clock was begun and handled, it's never a minute slow near league time unsaid" {
  set_time_limit(5m)
  (utc, beginning) = each(
    ("18:15:00", "Start the clock"),
    ("19:20:00", "Real time"),
    ("20:11:00", "Start the clock"),
    ("18:13:00", "10×"),
    ("19:09:00", "10×"),
    ("19:40:00", "60×"),
  )
  (tab, other) = (open_at(utc), open_tab("/"))
  expect said_behind(tab) is none
  tab.click(beginning)
  for (target, seconds) in [
    ("", 1), ("Pause", 59), ("", 1), ("", 30), ("Real time", 3), ("10×", 2), ("Put it right", 2),
    ("Pause", 70), ("60×", 3), ("Put it right", 1), ("Pause", 180), ("Put it right", 1),
  ] {
    if not target.is_empty() and other.is_visible(target) { other.click(target) }
    if other.is_visible("Yes, run at {target}") { other.click("Yes, run at {target}") }
    wait(1s * seconds)
    gap = device_time() - time_shown(tab)
    is_near = (device_time() - (19 * 60 + 15) * 60).abs() <= 3600
    expected: Text? = if is_near and gap >= 60 { stopwatch(gap) } else { none }
    expect said_behind(tab) == expected and said_behind(other) == expected
  }
}
