import ./helpers {
  InventedPair, Pick, abe, dot, edie, fill_and_start, omar, ray, tuesday_fours, walt,
}
import ./invented { gus, invented_league, marv, not_signed_in }
import ./league { PairNumber }
import ./lineup { Holder }
import ./night { Night }
import ./pair { Step }

fn last_sentence(number: PairNumber, steps: [Step]) -> Text {
  var night = Night(invented_league, not_signed_in)
  for step in steps { night.apply(number, step, 0) }
  sentence(night.histories[number][steps.size - 1])
}

test "a bowler who catches up hears how the handicap changes" {
  expect last_sentence(1, [:start, :arrive_late(dot, 2)])
    == "Dot Kowalski arrived in the second frame and catches up, so the handicap changes "
      + "from 3 pins for the Gutter Queens to 4 pins for the Pin Pushers."
  expect last_sentence(5, [:start, :arrive_late(walt, 3)])
    == "Walt Nakamura arrived in the third frame and catches up, so the handicap drops "
      + "from 93 to 85 pins for the Slow Hooks."
}

test "a bowler who is too late hears the absentee score, and both games' handicaps" {
  expect last_sentence(5, [:start, :arrive_late(walt, 10)])
    == "Walt Nakamura arrived in the tenth frame, too late to catch up, and takes an absentee "
      + "score of 172, so the handicap stays at 93 pins for the Slow Hooks, and in game two "
      + "becomes 85 pins for the Slow Hooks."
}

test "a bowler who is early enough, but can't bowl, hears why" {
  expect last_sentence(1, [:fill(dot, :substitute(marv)), :start, :arrive_late(dot, 1)])
    == "Dot Kowalski arrived in the first frame and sits out while Marv Delaney finishes the "
      + "game, so the handicap stays at 21 pins for the Pin Pushers, and in game two becomes "
      + "4 pins for the Pin Pushers."
  expect last_sentence(3, [:forfeit(:right), :start, :arrive_late(ray, 1)])
    == "Ray Ortiz arrived in the first frame of a forfeited game and can’t catch up, so the "
      + "handicap stays at 22 pins for the Night Owls, and in game two becomes 30 pins for the "
      + "Night Owls."
}

test "game two's handicap counts latecomers on both teams, and whoever is still away" {
  steps: List<Step> = [
    :fill(edie, :substitute(marv)),
    :fill(ray, :substitute(gus)),
    :start,
    :arrive_late(ray, 2),
    :arrive_late(edie, 6),
  ]

  // The totals are 680 and 623 in game one. In game two they're 630 and 668, with Lena absent.
  expect last_sentence(3, steps).ends_with(
    "stays at 45 pins for the Turkey Hunters, and in game two becomes 30 pins for the Night Owls."
  )
}

test "a latecomer who cancels out another's change to game two says so" {
  steps: List<Step> = [:fill(abe, :absentee), :start, :arrive_late(dot, 5), :arrive_late(abe, 6)]
  expect last_sentence(1, steps[..3]).ends_with("in game two becomes 12 pins for the Pin Pushers.")
  expect last_sentence(1, steps)
    .ends_with("stays at 4 pins for the Pin Pushers, and is now the same in game two.")
}

test "a correction gives the absentee score, and says if the lineup is no longer legal" {
  expect last_sentence(3, [:forfeit(:right), :start, :not_here(edie), :not_here(omar)])
    == "Omar Haddad isn’t here after all and takes an absentee score of 167, so the handicap rises "
      + "from 30 to 38 pins for the Night Owls. The Night Owls no longer have a legal lineup."
}

test "a captain who hears every sentence always knows game two's handicap" (
  number: InventedPair,
  holders: [(Holder, Pick); 8],
  arrivals: [(Spot, Frame); 12],
  corrections: [Spot?; 12],
) {
  var steps = fill_and_start(holders)
  for i, (spot, frame) in arrivals {
    steps.push(:arrive_late(spot, frame))
    if corrections[i] is some(corrected) { steps.push(:not_here(corrected)) }
  }

  // While no figure has been given for game two, the captain takes it to be game one's.
  var night = Night(invented_league, not_signed_in), heard: Text? = none
  for step in steps {
    night.apply(number, step, 0) catch _ { continue }
    change = night.histories[number].last() else panic("the step wasn't kept")

    // A second sentence is only ever about whether a lineup is legal.
    (words, pair) = ("{sentence(change).cut('.').0}.", change.after)
    if words.cut_text("in game two becomes ").1 is some(figure) { heard = figure }
    if words.ends_with("the same in game two.") { heard = none }
    expect (heard else "{describe(pair.handicap(), pair)}.")
      == "{describe(pair.next_game_handicap(), pair)}."
  }
}

test "a change that makes a lineup legal, or spoils it, says so" {
  expect last_sentence(3, [:forfeit(:right), :fill(ray, :bowler)])
    == "Ray Ortiz is here before the first ball and bowls the whole game, so the handicap rises "
      + "from 22 to 30 pins for the Night Owls. The Turkey Hunters now have a legal lineup, and "
      + "their forfeit is lifted."
  expect last_sentence(3, [:fill(ray, :substitute(gus)), :fill(ray, :absentee)])
    == "Ray Ortiz isn’t here and takes an absentee score of 176, so the handicap changes from "
      + "5 pins for the Turkey Hunters to 22 pins for the Night Owls. The Turkey Hunters no "
      + "longer have a legal lineup."
}

test "the first ball is announced with its handicap or its forfeit" {
  expect last_sentence(4, [:start]) == "First ball on lanes 9–10, where the handicap is zero."
  expect last_sentence(3, [:forfeit(:right), :start])
    == "First ball on lanes 7–8, where the Turkey Hunters have forfeited game one."
}

test "no sentence doubles a team's The" {
  (ed, fay) = (Spot { side: :right, position: 0 }, Spot { side: :right, position: 1 })
  steps: List<Step> = [
    :fill(ed, :absentee), :fill(fay, :absentee), :forfeit(:right), :fill(fay, :bowler),
    :fill(fay, :absentee), :forfeit(:right), :start, :arrive_late(ed, 2),
  ]
  var night = Night(tuesday_fours, [])
  for step in steps { night.apply(0, step, 0) }
  for change in night.histories[0] {
    words = sentence(change).lower_ascii()
    expect words.contains("the misfits") and not words.contains("the the")
  }
}

test after_the {
  "The Misfits"   => "Misfits"
  "THE  MISFITS"  => "MISFITS"
  "Theater Club"  => "Theater Club"
  "Over the Line" => "Over the Line"
}

expect listed(["Ann"]) == "Ann" and listed(["Ann", "Bo", "Cy"]) == "Ann, Bo and Cy"
