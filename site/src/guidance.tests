import ./helpers { Turnout, practicing, tuesday_fours, turn_out }
import ./house_clock { closing_time }
import ./invented { gus, invented_league, teams }
import ./pair { Spot, Step }

const two_cats: List<Text> = ["Bea Novak", "Hal Brandt"]

test "a team is told how many it needs, and when a substitute won't do" {
  var lineup = Lineup(teams[0], two_cats + ["Mina Cho"])
  expect standing(lineup) == "Needs 2 more"
  lineup.places[0].holder = :substitute(gus)
  expect standing(lineup) == "Needs 1 regular"
}

test "the advice in the grace period depends on whether the pair could start" {
  expect instruction(practicing(0, missing: ["Vic Tran"]), 700, invented_league)
    == "Wait until 6:35 for whoever’s missing, or start now with an absentee score."
  expect instruction(
    practicing(0, missing: two_cats + ["Vic Tran", "Ned Foley"]),
    700,
    invented_league,
  ) == "The Alley Cats and the Split Ends have no legal lineup. They have until 6:35 to make one."
}

test "the advice waits for each team that hasn't forfeited, and names just those that aren't legal" {
  (left, right) = (Turnout.all[each(0..4)], Turnout.all[each(0..4)])
  var pair = Pair(invented_league, 0, [])
  turn_out(edit pair, :left, left)
  turn_out(edit pair, :right, right)
  named: Str? = match (left, right) {
    (:illegal, :illegal) => "The Alley Cats and the Split Ends have no legal lineup."
    (:illegal, _) => "The Alley Cats have no legal lineup."
    (_, :illegal) => "The Split Ends have no legal lineup."
    else => none
  }

  now = each(600, 899, 900)
  for step in [Step.finish_roll_call, :begin_practice] {
    pair.apply(step, 0)
    advice = instruction(pair, now, invented_league)
    expect advice.contains("no legal lineup") == (named is not none)
    if named is some(sentence) {
      expect advice.contains(sentence) and advice.contains("until 6:35") == (now < 900)
    }
  }

  has_time = now < 900 and (left == :one_short or right == :one_short)
  expect instruction(pair, now, invented_league).contains("Call the lead-off")
    == (named is none and not has_time)
}

// Each time that a captain hears in the advice, in seconds since 6:20.
fn times_heard(advice: Str) -> List<Int> {
  advice.words().list().filter(word => word.has(':')).map(time => {
    parts = time.replace(".", "").split(':').list().map(part => part.to_int() else panic("no time"))
    (parts[0] - 6) * 3600 + (parts[1] - 20) * 60 + parts[2..].sum()
  })
}

type TimeLost = Int where 0 <= it <= closing_time

test "however long a breakdown lasts, each deadline is the second when its countdown ends" (
  lost: TimeLost,
) {
  var pair = Pair(invented_league, 0, two_cats)
  pair.apply(:hold, 0)
  pair.apply(:resume, lost)
  pair.apply(:finish_roll_call, lost)
  expect times_heard(instruction(pair, lost, invented_league)) == [lost + 900]
  pair.apply(:begin_practice, lost)
  expect times_heard(instruction(pair, lost, invented_league)) == [lost + 600, lost + 900]
  expect times_heard(instruction(pair, lost + 899, invented_league)) == [lost + 900]
  pair.apply(:fill(Spot { side: :left, position: 0 }, :bowler), lost + 899)
  expect times_heard(instruction(pair, lost + 899, invented_league)) == [lost + 900]
}

test "a held pair is told how far behind it is" {
  var pair = practicing(0, missing: [])
  pair.apply(:hold, 100)
  expect instruction(pair, 175, invented_league).contains("is 1:15 behind")
}

test "a held pair is never said to be ahead, even if the device's clock has been put back" {
  var pair = practicing(0, missing: [])
  pair.apply(:hold, 100)
  expect instruction(pair, 25, invented_league).contains("is 0:00 behind")
}

test "a started pair is told of corrections, and of catching up only while someone could" {
  advice = "Game one is under way. If a roster bowler isn’t here after all, tap the name."
  var pair = practicing(0, missing: ["Vic Tran"])
  pair.apply(:start, 900)
  expect instruction(pair, 900, invented_league)
    == "{advice} A late bowler can still replace an absentee score through the third frame."
  pair.apply(:arrive_late(Spot { side: :right, position: 3 }, 9), 990)
  expect instruction(pair, 990, invented_league) == advice
  expect lineup_note(pair).words == "Absentee score for Vic Tran"
}

test "the overview counts the short teams that have yet to start" {
  var night = Night(invented_league, ["Bea Novak", "Vic Tran", "Ida Moss"])
  expect overview(night).starts_with("3 teams are short.")
  night.apply(0, :start, 0)
  expect overview(night) == "1 of 6 pairs has started. 1 team is short."
  night.apply(1, :start, 0)
  expect overview(night) == "2 of 6 pairs have started. No team is waiting for a bowler."
}

test "the overview says when there's nothing left to do" {
  var night = Night(invented_league, [])
  for number in 0..6 { night.apply(number, :start, 0) }
  expect overview(night) == "Every pair is bowling, and everyone is here."
}

test "the advice gives her league's times, and doesn't double a team's The" {
  var pair = Pair(tuesday_fours, 0, ["Ann Bell", "Bo Chen", "Ed Fox", "Fay Gill"])
  pair.apply(:finish_roll_call, 0)
  expect instruction(pair, 0, tuesday_fours)
    == "The Otters and the Misfits have no legal lineup. "
      + "They can practice, and have until 7:20 to make one."
}
