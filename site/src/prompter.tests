import test_tabs { BrowserTab, css, open_tab, wait }
import ./helpers {
  arrive, lines, new_night, open_lanes, pass_minutes, send_to_practice, substitute, text,
  urgent_lanes,
}

with test_tabs

test "starting the clock opens the first pair, and a real night has no cues" {
  tab = open_tab("/")
  expect text(tab, ".words") == "3 teams are short. Tap a pair to see what happens now."
  tab.click("Start the clock")
  wait(10100ms)
  expect text(tab, ".panel h2") == "Lanes 1–2" and lines(tab)[0] == "1–2 Roll call 0:50 left"
  for target in ["60×", "Yes, run at 60×"] { tab.click(target) }
  pass_minutes(tab, 12)
  expect tab.count(css(".cue")) == 0
}

test "a whole rehearsal, from roll call to the last late bowler" {
  tab = open_tab("/")
  tab.click("Rehearse at 10×")
  for lanes in ["1–2", "3–4", "5–6", "7–8", "9–10", "11–12"] { send_to_practice(tab, lanes) }
  wait(42s)
  tab.click("Pause")
  expect text(tab, ".cue .words") == "Crunch. A pinsetter has jammed on lanes 9–10."
  open_lanes(tab, "9–10")
  tab.click("Lane breakdown")
  expect tab.count(css(".cue")) == 0

  pass_minutes(tab, 3)
  expect text(tab, ".words") == "The mechanic waves. Lanes 9–10 are fixed."
  tab.click("Lanes fixed")
  expect lines(tab) == [
    "1–2 First ball 1:00 left", "3–4 Grace period 5:00 left", "5–6 First ball 1:00 left",
    "7–8 Grace period 5:00 left", "9–10 Practice 3:00 left", "11–12 Grace period 5:00 left",
  ]
  start_in_turn(tab, ["1–2", "5–6"])
  expect text(tab, ".words") == "2 of 6 pairs have started. 3 teams are short."

  pass_minutes(tab, 1)
  expect text(tab, ".words").starts_with("Ray and Lena Ortiz phone with a flat tire.")
  open_lanes(tab, "7–8")
  substitute(tab, "Ray Ortiz", "Priya Raman, 164")
  pass_minutes(tab, 4)
  start_in_turn(tab, ["9–10", "3–4", "7–8", "11–12"])
  expect urgent_lanes(tab).is_empty()

  pass_minutes(tab, 2)
  expect text(tab, ".words")
    == "Dot Kowalski runs in, shoes in hand. Lanes 3–4 are in the second frame."
  arrive(tab, "Dot Kowalski", 2)
  pass_minutes(tab, 6)
  expect text(tab, ".words")
    == "Walt Nakamura runs in, shoes in hand. Lanes 11–12 are in the fifth frame."
  arrive(tab, "Walt Nakamura", 5)
  expect text(tab, ".words") == "Every pair is bowling. Watch the door for 2 bowlers."
}

fn start_in_turn(tab: BrowserTab, order: [Str]) {
  for lanes in order {
    tab.click("On to lanes {lanes}")
    tab.click("Roll the first ball")
  }
}

test "a new night clears everything, but only once she confirms" {
  tab = open_tab("/")
  fresh = tab.screen()
  for target in ["Rehearse at 10×", "Roll the first ball", "New night", "Cancel"] {
    tab.click(target)
  }

  expect lines(tab)[0] == "1–2 Bowling 6:20 start"
  wait(5s)
  new_night(tab)
  wait(5s)
  expect tab.screen() == fresh
}

test "someone who comes back next week is told how to begin again" {
  tab = open_tab("/")
  tab.click("Rehearse at 10×")
  tab.close()
  wait(168h)
  expect text(open_tab("/"), ".words") == "The house has closed. Choose New night to begin again."
}
