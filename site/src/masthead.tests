import json
import test_tabs { BrowserTab, css, open_tab, wait }
import ./helpers { new_night, open_saved, saved_text, store_night, stored_night, text, wall_clock }
import ./journal { Journal }

with test_tabs

fn speed_shown(tab: BrowserTab) -> Text { text(tab, ".segmented [aria-pressed=true]") }

fn is_asking(tab: BrowserTab) -> Bool {
  tab.is_visible("This uses up every pair’s practice and grace, and the time can’t be given back.")
}

test "a night begun by Start the clock asks before it runs fast, and a rehearsal doesn't" {
  tab = open_tab("/")
  for target in ["Start the clock", "60×"] { tab.click(target) }
  expect is_asking(tab)
  wait(5s)
  tab.click("No, leave it")
  expect wall_clock(tab) == "6:20:05" and speed_shown(tab) == "Real time"

  tab.reload()
  tab.click("10×")
  wait(2s)
  tab.click("Yes, run at 10×")
  wait(3s)
  tab.click("60×")
  expect wall_clock(tab) == "6:20:37"
  expect not is_asking(tab) and speed_shown(tab) == "60×"

  new_night(tab)
  for target in ["Rehearse at 10×", "Pause", "60×"] { tab.click(target) }
  expect not is_asking(tab) and speed_shown(tab) == "60×"
}

test "a second tab asks just when a night begun by Start the clock goes from slow to fast" {
  set_time_limit(120s)
  beginning = each("Start the clock", "Rehearse at 10×", "Real time", "60×")
  (first, second) = (open_tab("/"), open_tab("/"))
  first.click(beginning)

  // This goes from each speed to each speed, by their places in the masthead.
  for place in [0, 0, 1, 0, 2, 0, 3, 1, 1, 2, 1, 3, 2, 2, 3, 3, 0] {
    (from, to) = (speed_shown(first), Speed.all[place].label)
    second.click(to)
    asks = beginning == "Start the clock" and not from.ends_with("×") and to.ends_with("×")
    expect is_asking(second) == asks
    if asks {
      saved = stored_night(first)
      second.press("escape")
      expect speed_shown(first) == from and stored_night(first) == saved
      for target in ["{to}", "Yes, run at {to}"] { second.click(target) }
    }

    expect speed_shown(first) == to
  }
}

test "a tab that missed Start the clock can't run the night fast either" {
  tab = open_tab("/")
  tab.click("Start the clock")
  real_night = saved_text(tab)
  store_night(tab, json.encode(Journal {}))
  (last_seen, tapped) = each(("Pause", "60×"), ("10×", "60×"), ("Pause", "Rehearse at 10×"))
  tab.click(last_seen)
  store_night(tab, real_night, is_heard: false)
  tab.click(tapped)
  expect speed_shown(tab) == "Real time" and is_asking(tab) == (tapped == "60×")
  expect stored_night(tab) == real_night
}

test "a night that's paused as it begins can't be turned into a rehearsal" {
  tab = open_tab("/")
  expect tab.is_visible("Rehearse at 10×")
  for target in ["Start the clock", "Pause"] { tab.click(target) }
  expect not tab.is_visible("Rehearse at 10×") and tab.is_visible("New night")
}

test "neither a double tap nor a second Enter counts as her yes" {
  tab = open_tab("/")
  tab.click("Start the clock")
  tab.double_click("60×")
  expect is_asking(tab) and speed_shown(tab) == "Real time"
  tab.press("escape")
  tab.press_in("60×", "enter")
  expect is_asking(tab)
  tab.press("enter")
  expect speed_shown(tab) == "Real time"
}

test "a night that an earlier version saved doesn't ask" {
  clock = `{"speed":"paused","set_at":"2027-01-01T18:20:00Z","set_to":5000}`
  tab = open_saved(`{"clock":` + clock + `,"entries":[],"is_rehearsal":false}`)
  expect wall_clock(tab) == "6:20:05" and tab.count(css(".notice")) == 0
  for target in ["Real time", "60×"] { tab.click(target) }
  expect not is_asking(tab) and speed_shown(tab) == "60×"
}
