// Reads spreadsheet rows of team, bowler and average into a draft.
import ./draft { Checker, Draft, DraftMatch, DraftPerson, DraftTeam }
import ./league {
  fewest_teams, means_substitute, most_substitutes, most_teams, name_key, team_size,
}
import ./typed { tidied }

// Replaces all the teams and substitutes, and keeps the matches whose teams both remain. Fails with
// all that's wrong.
pub fn with_rows(draft: Draft, rows: Str) -> Draft {
  var pasted = Draft { ..draft, teams: [], substitutes: [] }, checker = Checker {}
  for i, row in rows.lines() {
    add_row(edit pasted, edit checker, "Row {i + 1}", cells_of(row))
  }

  // A row that couldn't be read would make its team seem short too.
  checker.finish()
  for team in pasted.teams {
    if team.bowlers.size != team_size {
      checker.note(
        team.name,
        "a team has {team_size} bowlers, but the rows give {team.bowlers.size}",
      )
    }
  }

  (teams, substitutes) = (pasted.teams.size, pasted.substitutes.size)
  if not fewest_teams <= teams <= most_teams {
    checker.note("Teams", "a league has {fewest_teams} to {most_teams}, but the rows give {teams}")
  }

  if substitutes > most_substitutes {
    checker.note(
      "Substitutes",
      "a league has up to {most_substitutes}, but the rows give {substitutes}",
    )
  }

  checker.finish()
  pasted.matches = draft.matches.filter_map(it => some(DraftMatch {
    ..it,
    left: try namesake(it.left, draft, pasted),
    right: try namesake(it.right, draft, pasted),
  }))

  pasted
}

// A spreadsheet pads its rows with empty cells, so a blank one may be all tabs or commas.
fn cells_of(row: Str) -> List<Text> {
  var cells = row.split(if row.has('\t') { '\t' } else { ',' }).list().map(cell => tidied(cell))
  while cells.last() == "" { _ = cells.pop() }
  cells
}

fn add_row(edit draft: Draft, edit checker: Checker, at: Str, cells: [Text]) {
  if cells.is_empty() { return }
  [team, name, average] =
    cells else return checker.note(at, "it must have just a team, a bowler and an average")
  person = draft.person(name, average)
  _ = checker.name("{at}, team", team)
  _ = checker.person(at, person)
  if means_substitute(team) { return draft.substitutes.push(person) }
  if position_of(team, draft) is some(position) {
    return draft.teams[position].bowlers.push(person)
  }

  id = draft.new_id()
  draft.teams.push(DraftTeam { id, name: team, bowlers: [person] })
}

fn position_of(team: Str, draft: Draft) -> Int? {
  key = name_key(tidied(team))
  draft.teams.find_where(it => name_key(it.name) == key)
}

// The id of the pasted team that has an earlier one's name.
fn namesake(id: Int?, earlier: Draft, pasted: Draft) -> Int? {
  team = try earlier.teams.first_where(it => it.id == id)
  pasted.teams[try position_of(team.name, pasted)].id
}
