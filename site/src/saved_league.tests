import test_tabs { css, open_tab, wait }
import ./helpers {
  handicap_on, house_rule, lines, mark_absent, new_night, open_lanes, open_league, saved_text,
  store_league, store_night, stored_night, text, tuesday_fours, tuesday_lines, wall_clock,
}
import ./invented { invented_league }
import ./league { Lanes, League, Match }

with test_tabs

const waits = "This night has begun, so the saved league waits for New night."
const unreadable = "The saved league couldn’t be read. Enter it again under League."

const next_week = League {
  ..tuesday_fours,
  matches: [Match { lanes: Lanes { odd: 1 }, left: 4, right: 0 }],
}

test "her league has its own night, and a rehearsal is still the invented one's" {
  tab = open_league(tuesday_fours)
  expect text(tab, "hgroup p") == "Tuesday Fours · Maple Bowl"
  expect wall_clock(tab) == "7:05:00" and lines(tab) == tuesday_lines
  expect tab.texts(css(".teams")) == ["Otters v The Misfits", "Comets v Badgers"]
  expect tab.is_visible("Everyone is here.")
  expect handicap_on(tab, "13–14") == "44 pins for the Misfits"
  expect handicap_on(tab, "21–22") == "192 pins for the Badgers"
  expect house_rule(tab, "Practice and grace")
    == "Practice ends at 7:15. A pair that’s short a bowler may wait until 7:20."
  expect house_rule(tab, "Substitutes")
    == "Zoe Park (172) can fill one place, at any time before the first ball."

  tab.click("Rehearse at 10×")
  expect wall_clock(tab) == "6:20:00" and lines(tab).size == 6 and tab.count(css(".latecomer")) == 4
  expect text(tab, ".panel h2") == "Lanes 1–2"
  new_night(tab)
  expect lines(tab) == tuesday_lines
}

test "a saved league applies at once, until the night has had a step or its clock has run" {
  set_time_limit(120s)
  ways: List<List<Text>> = [
    [],
    ["Pause"],
    ["10×"],
    ["Roll call done"],
    ["Mark Di Evans absent", "Undo absence"],
  ]
  taps = ways[each(0..5)]
  has_begun = not taps.is_empty() and taps[0] != "Pause"
  tab = open_league(tuesday_fours)
  open_lanes(tab, "13–14")
  for target in taps { tab.click(target) }
  expect tab.is_visible("Rehearse at 10×") != has_begun and tab.is_visible("New night") == has_begun
  expect not tab.is_visible(waits)

  board = lines(tab)
  store_league(tab, next_week)
  expect tab.is_visible(waits) == has_begun
  if has_begun {
    for target in ["Mark Bo Chen absent", "60×", "Pause"] { tab.click(target) }
    tab.reload()
    expect lines(tab) == board and tab.is_visible(waits)
    new_night(tab)
  }

  expect tab.texts(css(".line .lanes")) == ["1–2"] and not tab.is_visible(waits)
}

test "a pair or a bowler that's in hand is let go when another tab's league has no such pair" {
  tab = open_tab("/")
  open_lanes(tab, "11–12")
  tab.click("Walt Nakamura came in")
  store_league(tab, tuesday_fours)
  expect lines(tab) == tuesday_lines and tab.count(css("dialog, .panel, .compact")) == 0
}

test "a tab that missed a saved league takes no step on the old one, unless the night has begun" {
  tab = open_league(tuesday_fours)
  open_lanes(tab, "13–14")
  store_league(tab, next_week, is_heard: false)
  tab.click("Mark Di Evans absent")
  expect lines(tab) == ["1–2 Roll call 1:00 left"] and stored_night(tab) is none

  wait(1s)
  tab.click("Mark Di Evans absent")
  store_league(tab, tuesday_fours, is_heard: false)
  tab.click("Roll call done")
  expect lines(tab) == ["1–2 Legal lineup 1:45 left"]
}

test "an unreadable league is announced until she dismisses that, and leaves tonight as it was" {
  sound = json.encode(SavedLeague { league: tuesday_fours, saves: 1 })
  damaged = each(
    "garbage",
    `{}`,
    `{"saves":1}`,
    sound.replace("Zoe Park", "ann bell"),
    sound.replace("Comets", "OTTERS"),
    sound.replace(`"odd":21`, `"odd":13`),
    sound.replace(`"left":2`, `"left":0`),
    sound.replace(`"left":2`, `"left":5`),
  )
  tab = open_league(tuesday_fours)
  mark_absent(tab, "13–14", "Di Evans")
  tab.store(:unsent, "league", damaged, is_heard: false)
  tab.reload()
  expect handicap_on(tab, "13–14") == "36 pins for the Misfits"
  expect tab.texts(css(".notice p")) == [unreadable]
  tab.click("Dismiss")
  tab.reload()
  expect lines(tab) == tuesday_lines and tab.count(css(".notice")) == 0
}

test "an unreadable night gives a fresh one of her own league" {
  tab = open_league(tuesday_fours)
  mark_absent(tab, "13–14", "Di Evans")
  sound = saved_text(tab)
  store_night(tab, each("garbage", sound.replace(`"number":0`, `"number":2`)))
  tab.reload()
  expect text(tab, ".notice p").starts_with("The saved night couldn’t be read")
  expect lines(tab) == tuesday_lines and handicap_on(tab, "13–14") == "44 pins for the Misfits"
}

test "a night that was saved before there were leagues stays the invented one's" {
  marv_for_ray = `{"fill":[{"side":"right","position":1},{"substitute":"marv"}]}`
  tab = open_tab("/")
  store_night(tab, `{"entries":[{"number":3,"at":0,"act":{"step":` + marv_for_ray + `}}]}`)
  expect handicap_on(tab, "7–8") == "32 pins for the Night Owls"
  store_league(tab, tuesday_fours)
  tab.click("Roll call done")
  tab.reload()
  expect handicap_on(tab, "7–8") == "32 pins for the Night Owls" and tab.is_visible(waits)
}

test "a league of hers that matches the invented one in every field is still hers" {
  tab = open_tab("/")
  open_lanes(tab, "3–4")
  tab.click("Dot Kowalski came in")
  store_league(tab, invented_league)
  expect tab.count(css("dialog")) == 0 and tab.is_visible("Everyone is here.")
  expect text(tab, ".instruction").starts_with("Call both teams. Everyone begins as here.")
}
