// A league as she's typing it, mistakes and all, and the check that turns it into a League.
import time { TimeOfDay }
import ./league {
  Bowler, Lanes, League, LeagueTime, Match, Name, OwnLeague, Substitute, Team, fewest_teams,
  last_lane, means_substitute, most_substitutes, most_teams, name_key, team_size,
}
import ./typed { average_rule, name_rule, read_average, read_name }

pub const all_lanes: List<Lanes> = List.filled_by(last_lane / 2, i => Lanes { odd: 2 * i + 1 })

// Each row has an id, so that a match follows its teams when they're renamed.
pub data DraftPerson { key id: Int, name: Text = "", average: Text = "" }
pub data DraftTeam { key id: Int, name: Text = "", bowlers: List<DraftPerson> }
pub data DraftMatch { key id: Int, lanes: Lanes, left: Int?, right: Int? }

pub data Draft {
  name: Text = "",
  house: Text = "",
  time: Text = "",
  teams: List<DraftTeam> = [],
  substitutes: List<DraftPerson> = [],
  matches: List<DraftMatch> = [],
  last_id: Int = 0,
}

// Each sentence begins with the row or the field that it's about.
pub data Problems { sentences: List<Text> }

pub fn Draft.from(league: League) -> Draft {
  var draft = Draft {
    name: league.name,
    house: league.house,
    time: "{(league.time / 60).zero_pad(2)}:{(league.time % 60).zero_pad(2)}",
  }

  for team in league.teams {
    bowlers = team.bowlers.map(bowler => draft.person(bowler.name, "{bowler.average}"))
    id = draft.new_id()
    draft.teams.push(DraftTeam { id, name: team.name, bowlers })
  }

  draft.substitutes = league.substitutes.map(it => draft.person(it.name, "{it.average}"))
  for saved in league.matches {
    id = draft.new_id()
    (left, right) = (draft.teams[saved.left].id, draft.teams[saved.right].id)
    draft.matches.push(DraftMatch { id, lanes: saved.lanes, left, right })
  }

  draft
}

pub fn Draft.new_id(edit self) -> Int {
  @last_id += 1
  @last_id
}

pub fn Draft.person(edit self, name: Str, average: Str) -> DraftPerson {
  DraftPerson { id: @new_id(), name, average }
}

pub fn Draft.add_team(edit self) {
  team = DraftTeam { id: @new_id(), bowlers: List.filled_by(team_size, _ => @person("", "")) }
  @teams.push(team)
}

pub fn Draft.add_substitute(edit self) {
  substitute = @person("", "")
  @substitutes.push(substitute)
}

// Its match goes too, which gives the other team a bye.
pub fn Draft.remove_team(edit self, id: Int) {
  @teams.retain(team => team.id != id)
  @matches.retain(it => not it.has(id))
}

fn DraftMatch.has(self, team: Int) -> Bool { @left == team or @right == team }

pub fn Draft.teams_with_a_bye(self) -> List<DraftTeam> {
  @teams.filter(team => not @matches.any(it => it.has(team.id)))
}

// Suggests the first two free teams, and the next free lanes after the last match's.
pub fn Draft.add_match(edit self) {
  free_teams = @teams_with_a_bye()
  free_lanes = all_lanes.filter(lanes => @matches.all(it => it.lanes != lanes))
  latest = @matches.last()?.lanes.odd else 0
  lanes = free_lanes.first_where(it => it.odd > latest) else free_lanes.first() else return
  id = @new_id()
  @matches.push(DraftMatch { id, lanes, left: free_teams.get(0)?.id, right: free_teams.get(1)?.id })
}

// Fails with all that's wrong.
pub fn Draft.to_league(self) -> OwnLeague {
  var checker = Checker {}
  name = checker.name("League name", @name)
  house = checker.name("House name", @house)
  minutes = checker.league_time(@time)
  if not fewest_teams <= @teams.size <= most_teams {
    checker.note("Teams", "a league has {fewest_teams} to {most_teams}")
  }

  var teams = List<Team>(), substitutes = List<Substitute>()
  for i, entered in @teams {
    if checker.team("Team {i + 1}", entered) is some(team) { teams.push(team) }
  }

  if @substitutes.size > most_substitutes {
    checker.note("Substitutes", "a league has up to {most_substitutes}")
  }

  for i, entered in @substitutes {
    bowler = checker.person("Substitute {i + 1}", entered) else continue
    substitutes.push(Substitute.from(bowler))
  }

  matches = checker.matches(self).sorted_by(it => it.lanes.odd)
  checker.finish()
  League {
    name: name else panic("a bad name wasn't noted"),
    house: house else panic("a bad house wasn't noted"),
    time: minutes else panic("a bad time wasn't noted"),
    teams,
    substitutes,
    matches,
  }
}

// Goes through what she typed, and notes the reason whenever it returns none.
pub data Checker {
  problems: List<Text> = [],
  // Where each name was first seen, by its key.
  teams_seen: Map<Text, Text> = Map(),
  people_seen: Map<Text, Text> = Map(),
}

pub fn Checker.note(edit self, at: Str, problem: Str) { @problems.push("{at}: {problem}.") }

pub fn Checker.finish(self) {
  if not @problems.is_empty() { fail Problems { sentences: @problems } }
}

pub fn Checker.name(edit self, at: Str, entered: Str) -> Name? {
  name = read_name(entered)
  if name is none { @note(at, "the name {name_rule}") }
  name
}

pub fn Checker.person(edit self, at: Str, entered: DraftPerson) -> Bowler? {
  average = read_average(entered.average)
  if average is none { @note(at, "the average {average_rule}") }
  name = try @name(at, entered.name)
  first = copy @people_seen.get_or_insert(name_key(name), at)
  if first != at {
    @note(at, "{name} is already listed, as {first.lower_ascii()}")
  }

  Bowler { name, average: try average }
}

fn Checker.league_time(edit self, entered: Str) -> LeagueTime? {
  if TimeOfDay.parse(entered) is some(clock)
      and clock.second == 0
      and LeagueTime.of(60 * Int(clock.hour) + Int(clock.minute)) is some(minutes) {
    return minutes
  }

  @note("League time", "it must be a minute from 8:00 am to 10:00 pm")
  none
}

fn Checker.team(edit self, at: Str, entered: DraftTeam) -> Team? {
  name = @name(at, entered.name)
  if name is some(given) {
    if means_substitute(given) { @note(at, "no team can be called “Sub”") }
    first = copy @teams_seen.get_or_insert(name_key(given), at)
    if first != at {
      @note(at, "{given} is already the name of {first.lower_ascii()}")
    }
  }

  var bowlers = List<Bowler>()
  for i, person in entered.bowlers {
    bowlers.push(@person("{at}, bowler {i + 1}", person) else continue)
  }

  if entered.bowlers.size != team_size { @note(at, "a team has {team_size} bowlers") }
  [lead_off, second, third, anchor] = bowlers else return none
  Team { name: try name, bowlers: [lead_off, second, third, anchor] }
}

fn Checker.matches(edit self, draft: Draft) -> List<Match> {
  if draft.matches.is_empty() { @note("Matches", "a league has at least one") }
  var matches = List<Match>()
  for i, entered in draft.matches {
    (at, earlier) = ("Match {i + 1}", draft.matches[..i])
    if earlier.find_where(it => it.lanes == entered.lanes) is some(other) {
      @note(at, "lanes {entered.lanes.label()} already have match {other + 1}")
    }

    sides =
      [entered.left, entered.right].filter_map(id => draft.teams.find_where(it => it.id == id))
    if sides.size < 2 or sides[0] == sides[1] {
      @note(at, "choose two different teams")
      continue
    }

    for side in sides {
      other = earlier.find_where(it => it.has(draft.teams[side].id)) else continue
      @note(at, "{draft.team_label(side)} can’t also be in match {other + 1}")
    }

    matches.push(Match { lanes: entered.lanes, left: sides[0], right: sides[1] })
  }

  matches
}

// A team's name, or its number while it has none.
pub fn Draft.team_label(self, position: Int) -> Text {
  if read_name(@teams[position].name) is some(name) { name } else { "Team {position + 1}" }
}
