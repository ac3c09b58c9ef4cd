import ./invented { gus, june, marv, teams }

// The Alley Cats average 152, 171, 139 and 194.
fn alley_cats(holders: [Holder; 4]) -> Lineup {
  var lineup = Lineup(teams[0], [])
  for position, holder in holders { lineup.places[position].holder = holder }
  lineup
}

test "whoever is missing begins with an absentee score" {
  lineup = Lineup(teams[0], ["Hal Brandt", "Vic Tran"])
  expect lineup == alley_cats([:bowler, :absentee, :bowler, :bowler])
}

test "the total counts whoever holds each place" {
  expect alley_cats([:bowler, :bowler, :bowler, :bowler]).total() == 656
  expect alley_cats([:bowler, :absentee, :substitute(june), :bowler]).total()
    == 152 + 161 + 119 + 194
}

test "a legal lineup is three people, two of them from the roster" {
  expect alley_cats([:bowler, :bowler, :bowler, :absentee]).is_legal()
  expect alley_cats([:bowler, :bowler, :substitute(gus), :absentee]).is_legal()
  expect not alley_cats([:bowler, :bowler, :absentee, :absentee]).is_legal()
  expect not alley_cats([:bowler, :substitute(marv), :substitute(gus), :substitute(june)])
    .is_legal()
}

expect absentee_score(Bowler { name: "A beginner", average: 7 }) == 0
