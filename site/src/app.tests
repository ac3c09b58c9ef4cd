import test_tabs { BrowserTab, css, open_blank_tab, open_tab, wait }
import ./helpers {
  largest_league, lines, long_name, mark_absent, new_night, open_at, open_lanes, open_league,
  pass_minutes, saved_text, send_to_practice, store_earlier_night, store_league, text,
  tuesday_fours, urgent_lanes, walk_in, wall_clock,
}

with test_tabs

test "the night opens at ten to league time, with three teams short" {
  tab = open_tab("/")
  expect text(tab, ".wall-clock span") == "10:00 to league time"
  expect lines(tab) == [
    "1–2 Roll call 1:00 left", "3–4 Roll call 2:00 left", "5–6 Roll call 3:00 left",
    "7–8 Roll call 4:00 left", "9–10 Roll call 5:00 left", "11–12 Roll call 6:00 left",
  ]
  expect tab.texts(css(".line .note")) == [
    "All here",
    "Missing Dot Kowalski",
    "All here",
    "Turkey Hunters aren’t legal",
    "All here",
    "Missing Walt Nakamura",
  ]
  expect tab.count(css("#line-3 .pin.absentee")) == 2 and tab.count(css("#line-3 .pin.bowler")) == 6
  expect urgent_lanes(tab) == ["1–2"]
}

test "the clock runs at the speed that's chosen, and a missed check counts up" {
  tab = open_tab("/")
  for speed in ["Real time", "10×", "60×", "Pause"] {
    tab.click(speed)
    wait(2s)
  }

  expect wall_clock(tab) == "6:22:22"
  expect lines(tab)[1..3] == ["3–4 Roll call 0:22 over", "5–6 Roll call 0:38 left"]
}

test "the clock keeps running while the page is closed" {
  tab = open_tab("/")
  tab.click("Real time")
  tab.close()
  wait(11m)
  later = open_tab("/")
  expect wall_clock(later) == "6:31:00"
  expect text(later, ".wall-clock span") == "League time was 6:30"
}

test "the longest line fits a phone, a tablet and a laptop" {
  set_time_limit(120s)
  tab = open_tab("/")
  tab.resize(each(360, 768, 1024, 1280), 800)
  send_to_practice(tab, "7–8")
  pass_minutes(tab, 80)
  expect text(tab, "#line-3 .time") == "1:04:00 over"
  for _ in ["with its panel", "without"] {
    expect not tab.overflows_horizontally(css("html"))
    expect not tab.overflows_horizontally(css("#line-3 .check"))
    tab.press("escape")
  }
}

test "on a phone, a panel takes the place of the other pairs' lines" {
  tab = open_tab("/")
  tab.resize(390, 800)
  open_lanes(tab, "5–6")
  expect lines(tab) == ["5–6 Roll call 3:00 left"]
  tab.click("Back to the board")
  expect lines(tab).size == 6
}

test "each ball shows its own pair's clock" {
  tab = open_tab("/")
  pass_minutes(tab, 3)
  open_lanes(tab, "1–2")
  tab.click("Lane breakdown")
  pass_minutes(tab, 6)
  expect tab.attribute(css("#line-0 .ball"), "style") == "left: 20%;"
  expect tab.attribute(css("#line-1 .ball"), "style") == "left: 60%;"
}

// A test can't kill the browser. Of the areas for a slot, only this one outlasts that.
test "the night is saved where a crash can't take it" {
  tab = open_tab("/")
  send_to_practice(tab, "1–2")
  expect saved_text(tab).contains("begin_practice")
}

test "a night that an earlier version saved goes on, and stays cleared once she clears it" {
  tab = open_blank_tab()
  store_earlier_night(tab, `{"entries":[{"number":0,"at":0,"act":{"step":"start"}}]}`)
  tab.visit("/")
  send_to_practice(tab, "3–4")
  tab.reload()
  expect lines(tab)[..2] == ["1–2 Bowling 6:20 start", "3–4 Practice 10:00 left"]
  new_night(tab)
  tab.reload()
  expect lines(tab)[0] == "1–2 Roll call 1:00 left"
}

test "tapping at random never breaks the page, or gives two lines the accent" {
  set_time_limit(120s)
  tab = open_tab("/")
  always(() => tab.count(css(".urgent")) <= 1, () => tab.run_random_steps(200))
}

test "tapping at random never breaks the page on her own league" {
  set_time_limit(5m)
  tab = open_league(tuesday_fours)
  always(() => tab.count(css(".urgent")) <= 1, () => tab.run_random_steps(200))
}

test "the largest league's checks are all due by league time, and its house closes at 1:30" {
  set_time_limit(120s)
  tab = open_league(largest_league(9))
  expect tab.texts(css(".line .time")) == List.filled_by(9, i => "{i + 1}:00 left")
  tab.click("League")
  for target in ["Add a match", "Add a match", "Add a match", "Save"] { tab.click(target) }
  expect tab.texts(css(".line .time")).join(" ").replace(" left", "")
    == "0:45 1:30 2:15 3:00 3:45 4:30 5:15 6:00 6:45 7:30 8:15 9:00"
  open_lanes(tab, "99–100")
  tab.click("Roll call done")
  expect wall_clock(tab) == "9:50:00" and lines(tab)[11] == "99–100 Legal lineup 9:45 left"

  tab.click("60×")
  tab.close()
  wait(1h)
  expect wall_clock(open_tab("/")) == "1:30:00"
}

fn fits(tab: BrowserTab) -> Bool {
  not tab.overflows_horizontally(
    css("html, dialog, [role=menu], .lanes, .check, .lineup, .latecomer")
  )
}

test "the largest league fits a phone, a laptop and the paper's width" {
  set_time_limit(5m)
  tab = open_league(largest_league(12))
  tab.resize(each(360, 1024), 800)
  (first, second) = (long_name("A23"), long_name("B23"))
  for name in [first, second] { mark_absent(tab, "99–100", name) }
  send_to_practice(tab, "99–100")
  pass_minutes(tab, 10)
  for opener in ["League", "House rules", "Start sheet", "Sub for {first}", "Record a forfeit"] {
    tab.click(opener)
    expect fits(tab)
    tab.press("escape")
  }

  for target in [
    "Sub for {first}", "{long_name("S19")}, 300", "4 earlier steps", "Back to the board",
    "{second} came in", "Frame 5", "Done",
  ] {
    tab.click(target)
    expect fits(tab)
  }

  open_lanes(tab, "99–100")
  for target in ["Correct {long_name("A22")}", "Not here", "Back to the board", "Start sheet"] {
    tab.click(target)
    expect fits(tab)
  }

  expect text(tab, "#line-11 .time") == "by 10:00 start"
  tab.resize(700, 1000)
  tab.set_printing(true)
  cells = tab.bounding_boxes(css("tbody td"))
  expect cells.size == 12 * 5 and cells.all(cell => cell.x + cell.width <= 700.0)
  expect not tab.overflows_horizontally(css("dialog, dialog div, td"))
}

test "the largest league's longest note and the clock's notice fit a phone and a laptop" {
  set_time_limit(5m)
  tab = open_at("21:50:00")
  store_league(tab, largest_league(12))
  tab.resize(each(360, 1024), 800)
  for target in ["Start the clock", "Pause", "Back to the board"] { tab.click(target) }
  open_lanes(tab, "99–100")
  for name in ["A22", "B22", "C22", "A23", "B23"] { tab.click("Mark {long_name(name)} absent") }
  for average in ["0", "300"] { walk_in(tab, long_name("A22"), long_name("Uma"), average) }
  tab.click(css(".right footer button"))
  for target in ["They concede", "Lane breakdown"] { tab.click(target) }
  wait(1m)
  expect text(tab, "#line-11 .note")
    == "{long_name("Team23")} forfeit; {long_name("Team22")} aren’t legal"
  for target in ["Back to the board", "Put it right"] {
    expect fits(tab) and not tab.overflows_horizontally(css(".notice, #line-11 .note"))
    tab.click(target)
  }

  expect wall_clock(tab) == "9:51:00"
}
