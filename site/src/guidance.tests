import ./league { pair_count, teams }
import ./pair { Spot }

const two_cats: List<Text> = ["Bea Novak", "Hal Brandt"]

fn practicing(missing: [Text]) -> Pair {
  var pair = Pair(0, missing)
  pair.apply(:finish_roll_call, 0)
  pair.apply(:begin_practice, 0)
  pair
}

test "a team is told how many it needs, and when a substitute won't do" {
  var lineup = Lineup(teams[0], two_cats + ["Mina Cho"])
  expect standing(lineup) == "Needs 2 more"
  lineup.places[0].holder = :substitute(:gus)
  expect standing(lineup) == "Needs 1 regular"
}

test "the advice in the grace period depends on whether the pair could start" {
  expect instruction(practicing(["Vic Tran"]), 700)
    == "Wait until 6:35 for whoever’s missing, or start now with an absentee score."
  expect instruction(practicing(two_cats + ["Vic Tran", "Ned Foley"]), 700)
    == "The Alley Cats and the Split Ends have no legal lineup. They have until 6:35 to make one."
}

test "a held pair is told how far behind it is" {
  var pair = practicing([])
  pair.apply(:hold, 100)
  expect instruction(pair, 175).contains("is 1:15 behind")
}

test "a held pair is never said to be ahead, even if the device's clock has been put back" {
  var pair = practicing([])
  pair.apply(:hold, 100)
  expect instruction(pair, 25).contains("is 0:00 behind")
}

test "catching up is offered only while someone could" {
  var pair = practicing(["Vic Tran"])
  pair.apply(:start, 900)
  expect instruction(pair, 900).ends_with("through the third frame.")
  pair.apply(:arrive_late(Spot { side: :right, position: 3 }, 9), 990)
  expect instruction(pair, 990).ends_with("its lineups are final.")
  expect lineup_note(pair) == "Absentee score for Vic Tran"
}

test "the overview counts the short teams that have yet to start" {
  var night = Night(["Bea Novak", "Vic Tran", "Ida Moss"])
  expect overview(night).starts_with("3 teams are short.")
  night.apply(0, :start, 0)
  expect overview(night) == "1 of 6 pairs has started. 1 team is short."
  night.apply(1, :start, 0)
  expect overview(night) == "2 of 6 pairs have started. No team is waiting for a bowler."
}

test "the overview says when there's nothing left to do" {
  var night = Night([])
  for number in 0..pair_count { night.apply(number, :start, 0) }
  expect overview(night) == "Every pair is bowling, and everyone is here."
}
