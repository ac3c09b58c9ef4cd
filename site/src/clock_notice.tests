import test_tabs { BrowserTab, css, open_tab, wait }
import ./helpers {
  lines, mark_absent, open_at, open_lanes, send_to_practice, sheet_row, text, wall_clock,
}

with test_tabs

// How far behind the page says that its clock is, if it does.
fn said_behind(tab: BrowserTab) -> Text? {
  figure = tab.texts(css(".behind b")).first()
  expect tab.is_visible("Put it right") == (figure is not none)
  figure
}

test "a clock that was paused says how far behind it is, and can be put right" {
  set_time_limit(120s)
  tab = open_at("19:05:00")
  tab.click("Start the clock")
  mark_absent(tab, "13–14", "Ed Fox")
  send_to_practice(tab, "13–14")
  tab.click("Pause")
  wait(59s)
  expect said_behind(tab) is none
  wait(1s)
  expect said_behind(tab) == "1:00"
  wait(5m)
  tab.click("Real time")
  wait(6m)
  expect wall_clock(tab) == "7:11:00"
  expect text(tab, ".behind p") == "This clock is 6:00 behind the device’s."

  tab.click("Put it right")
  expect wall_clock(tab) == "7:17:00" and lines(tab)[0] == "13–14 Grace period 3:00 left"
  expect said_behind(tab) is none
  tab.click("2 earlier steps")
  expect tab.texts(css(".earlier li"))[1].starts_with("7:05 Ed Fox isn’t here")
  tab.click("Roll the first ball")
  expect lines(tab)[0] == "13–14 Bowling 7:17 start"
}

// Lanes 13–14 break down in practice at 7:07, and she pauses at 7:08.
fn paused_in_a_breakdown() -> BrowserTab {
  tab = open_at("19:05:00")
  tab.click("Start the clock")
  send_to_practice(tab, "13–14")
  wait(2m)
  tab.click("Lane breakdown")
  wait(1m)
  tab.click("Pause")
  tab
}

test "a held pair loses nothing when the clock is put right" {
  set_time_limit(120s)
  tab = paused_in_a_breakdown()
  wait(4m)
  for target in ["Put it right", "Lanes fixed"] { tab.click(target) }
  expect lines(tab) == ["13–14 Practice 8:00 left", "21–22 Roll call 5:00 over"]
  expect sheet_row(tab, 0) == "Not yet | 44 pins for the Misfits | Held for 5:00."
}

test "the notice goes once the device is more than an hour past league time" {
  set_time_limit(120s)
  paused_in_a_breakdown().close()
  wait(67m)
  tab = open_tab("/")
  expect said_behind(tab) == "1:07:00"
  wait(1s)
  expect said_behind(tab) is none and wall_clock(tab) == "7:08:00"
}
