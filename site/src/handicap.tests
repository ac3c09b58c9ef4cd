import ./invented { teams }

// At full strength, the Gutter Queens total 648 and the Pin Pushers 642.
fn queens(missing: [Text]) -> Lineup { Lineup(teams[2], missing) }
fn pushers() -> Lineup { Lineup(teams[3], []) }

test "the lower total gets 80% of the difference, with the fraction dropped" {
  expect between(queens([]), pushers()) == :given(:right, 4)
  expect between(pushers(), queens([])) == :given(:left, 4)
}

test "an absentee score can turn the handicap round" {
  expect between(queens(["Dot Kowalski"]), pushers()) == :given(:left, 3)
}

test "teams that are within a pin bowl scratch" {
  expect between(pushers(), pushers()) == :scratch
  var better = pushers()
  better.places[0].regular.average += 1
  expect between(pushers(), better) == :scratch
}
