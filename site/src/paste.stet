// Reads spreadsheet rows of team, bowler and average into a draft.
import ./draft { Checker, Draft, DraftMatch, DraftPerson, DraftTeam }
import ./league {
  fewest_teams, means_substitute, most_substitutes, most_teams, name_key, team_size,
}
import ./typed { tidied }

// Replaces all the teams and substitutes, and keeps the matches whose teams both remain. Fails with
// all that's wrong.
pub fn with_rows(draft: Draft, rows: Str) -> Draft {
  var pasted = Draft { ..draft, teams: [], substitutes: [] }, checker = Checker {}
  var by_key = Map<Text, DraftTeam>()
  for i, row in rows.lines() {
    (at, cells) = ("Row {i + 1}", cells_of(row))
    [team, name, average] = cells else {
      if not cells.is_empty() {
        checker.note(at, "it must have just a team, a bowler and an average")
      }

      continue
    }

    person = pasted.person(name, average)
    _ = checker.name("{at}, team", team)
    _ = checker.person(at, person)
    if means_substitute(team) {
      pasted.substitutes.push(person)
    } else {
      if_new = DraftTeam { id: pasted.new_id(), name: team, bowlers: [] }
      by_key.get_or_insert(name_key(team), if_new).bowlers.push(person)
    }
  }

  pasted.teams = by_key.values()

  // A row that couldn't be read would make its team seem short too.
  checker.finish()
  for team in pasted.teams {
    if team.bowlers.size != team_size {
      checker.note(
        team.name,
        "a team has {team_size} bowlers, but the rows give {team.bowlers.size}",
      )
    }
  }

  (teams, substitutes) = (pasted.teams.size, pasted.substitutes.size)
  if not fewest_teams <= teams <= most_teams {
    checker.note("Teams", "a league has {fewest_teams} to {most_teams}, but the rows give {teams}")
  }

  if substitutes > most_substitutes {
    checker.note(
      "Substitutes",
      "a league has up to {most_substitutes}, but the rows give {substitutes}",
    )
  }

  checker.finish()
  pasted.matches = draft.matches.filter_map(it => some(DraftMatch {
    ..it,
    left: try namesake(it.left, draft, by_key),
    right: try namesake(it.right, draft, by_key),
  }))

  pasted
}

// A spreadsheet pads its rows with empty cells, so a blank one may be all tabs or commas.
fn cells_of(row: Str) -> List<Text> {
  var cells = row.split(if row.has('\t') { '\t' } else { ',' }).list().map(cell => tidied(cell))
  while cells.last() == "" { _ = cells.pop() }
  cells
}

// The id of the pasted team that has an earlier one's name.
fn namesake(id: Int?, earlier: Draft, pasted: Map<Text, DraftTeam>) -> Int? {
  team = try earlier.teams.first_where(it => it.id == id)
  pasted.get(name_key(tidied(team.name)))?.id
}
