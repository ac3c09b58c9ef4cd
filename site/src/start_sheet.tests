import json
import test_tabs { css, open_tab }
import ./guidance
import ./helpers {
  InventedPair, Pick, Turnout, arrive, fill_and_start, invented_lanes, open_lanes, pass_minutes,
  sheet_cells, step_entry, store_night, substitute, text, tuesday_fours, turn_out,
}
import ./journal { Journal }
import ./lineup { Frame, Holder }
import ./pair { Spot, Step }
import ./playback { replay }

test "the start sheet has each pair's totals, time, handicap and exceptions" with test_tabs {
  tab = open_tab("/")
  open_lanes(tab, "3–4")
  substitute(tab, "Dot Kowalski", "June Abara, 119")
  tab.click("Lane breakdown")
  pass_minutes(tab, 16)
  tab.click("Roll the first ball")
  pass_minutes(tab, 1)
  open_lanes(tab, "7–8")
  tab.click("Record a forfeit")
  arrive(tab, "Walt Nakamura", 8)

  expect sheet_cells(tab).map(cells => cells.join(" | ")) == [
    "1–2 | Alley Cats 656 v Split Ends 623 | Not yet | 26 pins for the Split Ends | ",
    "3–4 | Gutter Queens 600 v Pin Pushers 642 | 6:36 | 33 pins for the Gutter Queens | June Abara (119) for Dot Kowalski. Held for 16:00.",
    "5–6 | Spare Parts 632 v Holy Rollers 689 | Not yet | 45 pins for the Spare Parts | ",
    "7–8 | Night Owls 630 v Turkey Hunters 658 | Not yet | 22 pins for the Night Owls | Turkey Hunters forfeit. Absentee 176 for Ray Ortiz. Absentee 138 for Lena Ortiz.",
    "9–10 | Lane Rangers 649 v Lucky Strikes 649 | Not yet | zero | ",
    "11–12 | King Pins 725 v Slow Hooks 608 | by 6:37 | 93 pins for the Slow Hooks | Absentee 172 for Walt Nakamura. Game two: 85 pins for the Slow Hooks.",
  ]
  expect tab.count(css("dialog")) == 0
}

test "on paper, the sheet has every column and no buttons" with test_tabs {
  tab = open_tab("/")
  arrive(tab, "Walt Nakamura", 8)
  tab.click("Start sheet")
  expect tab.is_visible("Print")

  // This is about what the margins leave of an A4 sheet.
  tab.resize(700, 1000)
  tab.set_printing(true)
  cells = tab.bounding_boxes(css("tbody td"))
  expect cells.size == 6 * 5
  expect cells.all(cell => cell.x + cell.width <= 700.0 and cell.y + cell.height <= 1000.0)
  expect not tab.overflows_horizontally(css("dialog, dialog div"))
  expect not tab.is_visible("Print")
}

// The teams that are named in a clause with this ending.
fn named(words: Str, ending: Str) -> List<Text> {
  clauses = words.replace(";", ".").split('.').list().filter(clause => clause.ends_with(ending))
  teams: List<Text> = ["Comets", "Badgers"]
  teams.filter(team => clauses.any(clause => clause.contains(team)))
}

test "the line, the sheet and a started pair's advice name just the teams that are amiss" {
  (left, right) = (Turnout.all[each(0..4)], Turnout.all[each(0..4)])
  var pair = Pair(tuesday_fours, 1, [])
  turn_out(edit pair, :left, left)
  turn_out(edit pair, :right, right)
  teams: List<(Text, Turnout)> = [("Comets", left), ("Badgers", right)]
  illegal = teams.filter(it => it.1 == :illegal).map(it => it.0)
  forfeited = teams.filter(it => it.1 == :forfeited).map(it => it.0)
  for step in [Step.finish_roll_call, :begin_practice, :hold, :start] {
    if step == :start and not pair.can_start() { return }
    pair.apply(step, 0)
    note = guidance.lineup_note(pair)
    expect note.is_amiss == (illegal.size + forfeited.size > 0)
    for words in [note.words, notes(pair, 0).join(" ")] {
      expect named(words, "aren’t legal") == illegal and named(words, "forfeit") == forfeited
    }
  }

  expect named(guidance.instruction(pair, 0, tuesday_fours), "aren’t legal") == illegal
}

// The handicap in words, worked out from the totals alone.
fn handicap_for(pair: Pair, left: Int, right: Int) -> Text {
  pins = (left - right).abs() * 4 / 5
  team = if left < right { pair.left.team } else { pair.right.team }
  match pins {
    0 => "zero"
    1 => "1 pin for the {team}"
    else => "{pins} pins for the {team}"
  }
}

test "the sheet and the panel give the handicaps for whoever holds the places" (
  number: InventedPair,
  holders: [(Holder, Pick); 8],
  arrivals: List<(Spot, Frame)>,
) with test_tabs {
  set_time_limit(120s)
  var steps = fill_and_start(holders)
  for (spot, frame) in arrivals { steps.push(:arrive_late(spot, frame)) }
  entries = steps.map(step => step_entry(number, step))
  pair = replay(none, entries).pairs[number]
  first = pair.places().map(place => Int(place.pins()))
  second = pair.places()
    .map(place => Int(if place.is_sitting_out { place.regular.average } else { place.pins() }))
  game_one = handicap_for(pair, first[..4].sum(), first[4..].sum())
  game_two = handicap_for(pair, second[..4].sum(), second[4..].sum())

  tab = open_tab("/")
  store_night(tab, json.encode(Journal { entries }))
  open_lanes(tab, invented_lanes(number))
  expect tab.texts(css(".counts-for")) == first.map(pins => "{pins}")
  expect tab.texts(css(".total b")) == ["{first[..4].sum()}", "{first[4..].sum()}"]
  expect text(tab, ".handicap b") == game_one
  if game_two != game_one {
    expect text(tab, "blockquote").ends_with("{game_one}, and in game two becomes {game_two}.")
  }

  cells = sheet_cells(tab)[number]
  expect cells[3] == game_one
  expect cells[4].contains("Game two: {game_two}.") == (game_two != game_one)
}
