import ./helpers { largest_league, tuesday_fours }

fn problems_after(change: fn(edit Draft)) -> List<Text> {
  var draft = Draft.from(tuesday_fours)
  change(edit draft)
  _ = draft.to_league() catch problems { return problems.sentences }
  []
}

test "a league that's opened and saved again is the same" {
  league = each(tuesday_fours, largest_league(12), League { ..tuesday_fours, time: 8 * 60 })
  expect Draft.from(league).to_league() == league
}

test "an empty league is told all that it lacks" {
  expect problems_after(it => it = Draft {}) == [
    "League name: the name must have 1 to 30 characters.",
    "House name: the name must have 1 to 30 characters.",
    "League time: it must be a minute from 8:00 am to 10:00 pm.",
    "Teams: a league has 2 to 24.",
    "Matches: a league has at least one.",
  ]
}

test "each mistake is named by its field" {
  expect problems_after(it => it.time = each("07:59", "22:01", "19:15:30"))
    == ["League time: it must be a minute from 8:00 am to 10:00 pm."]
  expect problems_after(it => it.teams[4].name = " sUB") == ["Team 5: no team can be called “Sub”."]
  expect problems_after(it => it.teams[4].name = "OTTERS ")
    == ["Team 5: OTTERS is already the name of team 1."]
  expect problems_after(it => it.teams[1].bowlers[2].average = "301")
    == ["Team 2, bowler 3: the average must be a whole number from 0 to 300."]
  expect problems_after(it => it.substitutes[0].name = "tia voss")
    == ["Substitute 1: tia voss is already listed, as team 5, bowler 4."]
  expect problems_after(it => it.matches[1].lanes = Lanes { odd: 13 })
    == ["Match 2: lanes 13–14 already have match 1."]
  expect problems_after(it => it.matches[1].right = it.teams[0].id)
    == ["Match 2: Otters can’t also be in match 1."]
  expect problems_after(it => it.matches[1].right = it.matches[1].left)
    == ["Match 2: choose two different teams."]
}

test "a league can't have a twenty-fifth team or a twenty-first substitute" {
  problems = problems_after(it => {
    it = Draft.from(largest_league(12))
    it.add_team()
    it.add_substitute()
  })

  expect problems.has("Teams: a league has 2 to 24.")
  expect problems.has("Substitutes: a league has up to 20.")
}

test "a new match suggests free teams and lanes, and a team takes its match with it" {
  var draft = Draft.from(tuesday_fours)
  draft.remove_team(draft.teams[1].id)
  (last, suggested) = each((21, 23), (99, 1))
  draft.matches[0].lanes = Lanes { odd: last }
  draft.add_match()
  expect draft.to_league().matches
    == [
      Match { lanes: Lanes { odd: last }, left: 1, right: 2 },
      Match { lanes: Lanes { odd: suggested }, left: 0, right: 3 },
    ].sorted_by(it => it.lanes.odd)
}

type Few = Int where 0 <= it < 5

test "two matches are saved exactly when they share no team and no lanes" (
  picks: [(Few, Few, Few); 2],
) {
  var draft = Draft.from(tuesday_fours)
  for i, (lanes, left, right) in picks {
    draft.matches[i] = DraftMatch {
      id: i,
      lanes: all_lanes[lanes],
      left: draft.teams[left].id,
      right: draft.teams[right].id,
    }
  }

  [one, other] = picks
  if one.0 != other.0 and Set.of([one.1, one.2, other.1, other.2]).size == 4 {
    expect draft.to_league().matches.map(it => (it.lanes.odd / 2, it.left, it.right))
      == picks.sorted().map(it => (Int(it.0), Int(it.1), Int(it.2)))
  } else {
    expect draft.to_league() fails Problems { .. }
  }
}

test "whatever she types gives a league or a reason" (draft: Draft) {
  expect problems_after(it => it = draft).all(problem => problem.contains(": "))
}
