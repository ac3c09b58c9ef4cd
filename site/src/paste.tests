import ./helpers { largest_league, rows_of, tuesday_fours }

const rows: Text = rows_of(tuesday_fours).join("\n")

fn refusal_of(pasted: Str) -> Text {
  _ = with_rows(Draft.from(tuesday_fours), pasted) catch problems {
    return problems.sentences.join(" ")
  }

  ""
}

test "pasting a league's own rows leaves it as it was" {
  league = each(tuesday_fours, largest_league(12))
  pasted =
    rows_of(league, separator: each(",", " , ", "\t")).join(each("\n", "\r\n", "\n \n\t\t\n,,\n"))
  expect with_rows(Draft.from(league), pasted).to_league() == league
}

test "a match stays with its teams, whatever their order and case" {
  shuffled = rows_of(tuesday_fours).sorted_by(row => row.cut_last(',').1 else "")
  pasted = shuffled.join("\n")
    .replace("Otters, Di", "OTTERS, Di")
    .replace("Sub,", "sub,")
    .replace("Comets", "comets")
  league = with_rows(Draft.from(tuesday_fours), pasted).to_league()
  expect league.matches.map(it => "{league.teams[it.left].name} v {league.teams[it.right].name}")
    == ["Otters v The Misfits", "comets v Badgers"]
  expect league.teams[0].name == "Badgers" and league.substitutes == tuesday_fours.substitutes
}

test "a bad paste names its row, its team or its person" {
  expect refusal_of(rows.replace("160", each("301", "160.5")))
    == "Row 2: the average must be a whole number from 0 to 300."
  expect refusal_of(rows.replace("Badgers, Pat Roy, 125\n", ""))
    == "Badgers: a team has 4 bowlers, but the rows give 3."
  expect refusal_of(rows + "\nOtters, Al New, 0")
    == "Otters: a team has 4 bowlers, but the rows give 5."
  expect refusal_of(rows + "\nSub, ann bell, 140")
    == "Row 22: ann bell is already listed, as row 1."
  expect refusal_of("\n" + rows.replace("Ann Bell", "Bell, Ann"))
    == "Row 2: it must have just a team, a bowler and an average."
  expect refusal_of("\tAl New\t150") == "Row 1, team: the name must have 1 to 30 characters."
}

test "a paste can't give too few teams, or too many teams or substitutes" {
  expect refusal_of(" \n") == "Teams: a league has 2 to 24, but the rows give 0."
  more = List.filled_by(4, i => "Extras, Extra {i}, 100") + ["Sub, Al New, 100"]
  expect refusal_of((rows_of(largest_league(12)) + more).join("\n"))
    == "Teams: a league has 2 to 24, but the rows give 25. "
      + "Substitutes: a league has up to 20, but the rows give 21."
}

test "a whole spreadsheet that's pasted by mistake is refused" {
  pasted = List.filled_by(20_000, i => "Team {i}, Bowler {i}, 100").join("\n")
  expect refusal_of(pasted).ends_with("a league has 2 to 24, but the rows give 20000.")
}
