// A league's people and matches, and the limits on them.
import json { Json }
import unicode
import ./saved_substitute { SavedSubstitute }

pub const team_size = 4
pub const fewest_teams = 2
pub const most_teams = 24
pub const most_substitutes = 20
pub const most_matches = most_teams / 2
pub const longest_name = 30
pub const last_lane = 100

pub type Name = Text where 1 <= it.char_count() <= longest_name and unicode.trim(it) == it

// Names that differ only in case have the same key.
pub fn name_key(name: Str) -> Text { unicode.fold_full(name) }

// The same key, for claims that can't suppose that `name_key` returns. To a proof, it's none if
// memory runs out (stet doc PROVE-MORE.grows).
fn folded(name: Str) -> Text? { name_key(name) }

pub type Average = Int where 0 <= it <= 300

// In minutes since midnight.
pub type LeagueTime = Int where 8 * 60 <= it <= 22 * 60

// A place in a team's order, from the lead-off bowler to the anchor.
pub type Position = Int where 0 <= it < team_size

// A night's pairs are numbered along the house, so 0 is the match on the lowest lanes.
pub type PairNumber = Int where 0 <= it < most_matches

// A pair of lanes, which is known by the lower of the two.
pub data Lanes { odd: Int } where 1 <= odd < last_lane and odd % 2 == 1
pub Lanes is Json

pub fn Lanes.label(self) -> Text { "{@odd}–{@odd + 1}" }

pub data Bowler { name: Name, average: Average }
pub Bowler is Json

pub data Team { name: Name, bowlers: [Bowler; team_size] }
pub Team is Json

fn Team.has_bowler(self, key: Str) -> Bool { @bowlers.any(it => name_key(it.name) == key) }

// Someone whom any team may borrow: one of the league's, or a walk-in.
pub data Substitute { name: Name, average: Average }

pub Substitute is StandIn {
  fn stand_in(self) -> SavedSubstitute { :other(Bowler { name: @name, average: @average }) }
  fn from_stand_in(take saved: SavedSubstitute) -> Substitute? { saved.substitute() }
}

pub fn Substitute.from(bowler: Bowler) -> Substitute {
  claim result.name == bowler.name and result.average == bowler.average

  Substitute { name: bowler.name, average: bowler.average }
}

// A walk-in may have been entered on more than one average, so only the name counts.
pub fn Substitute.is_same_person(self, other: Substitute) -> Bool {
  claim result == (identity(self) == identity(other))

  name_key(@name) == name_key(other.name)
}

pub spec fn identity(substitute: Substitute) -> Text? {
  opaque
  folded(substitute.name)
}

// `left` and `right` are positions among the league's teams.
pub data Match { lanes: Lanes, left: Int, right: Int }
pub Match is Json

// Its limits are checked whenever one is made, or read from a save.
pub data League {
  name: Name,
  house: Name,
  time: LeagueTime,
  teams: List<Team>,
  substitutes: List<Substitute>,
  matches: List<Match>,
}
  where fewest_teams <= teams.size <= most_teams
    and substitutes.size <= most_substitutes
    and 1 <= matches.size <= most_matches
    and matches.all(it => 0 <= it.left < teams.size and 0 <= it.right < teams.size)
    and are_apart(matches)

pub League is Json

// Hers has its names checked too. The invented one is a constant, whose names a test checks, since
// the prover can't work out how they fold.
pub type OwnLeague = League where it.names_differ()

pub fn League.names_differ(self) -> Bool {
  have_own_names(@teams) and are_different_people(@teams, @substitutes)
}

// Whether someone of this name is in one of its matches, or among its substitutes.
pub fn League.has_name(self, name: Str) -> Bool {
  key = name_key(name)
  @matches.any(it => @teams[it.left].has_bowler(key) or @teams[it.right].has_bowler(key))
    or @substitutes.any(substitute => name_key(substitute.name) == key)
}

// In a paste, this stands where a substitute's team would.
pub fn means_substitute(team: Str) -> Bool { name_key(team) == "sub" }

// The matches are in lane order, and no team or pair of lanes is matched twice.
fn are_apart(matches: [Match]) -> Bool {
  for i, one in matches {
    if one.left == one.right { return false }
    for earlier in matches[..i] {
      if earlier.lanes.odd >= one.lanes.odd or earlier.has(one.left) or earlier.has(one.right) {
        return false
      }
    }
  }

  true
}

fn Match.has(self, team: Int) -> Bool { @left == team or @right == team }

fn have_own_names(teams: [Team]) -> Bool {
  claim if result { teams_differ(teams) }

  all_differ(teams.map(team => name_key(team.name)))
    and not teams.any(team => means_substitute(team.name))
}

fn are_different_people(teams: [Team], substitutes: [Substitute]) -> Bool {
  claim if result { regulars_differ(teams) and substitutes_differ(substitutes) }
  claim if result {
    every team in teams { has_none_of(team, substitutes) }
  }

  regulars = List.filled_by(
    teams.size * team_size,
    i => name_key(teams[i / team_size].bowlers[i % team_size].name),
  )
  prove every i, team in teams {
    every place, bowler in team.bowlers { regulars[4 * i + place] == name_key(bowler.name) }
  }

  others = substitutes.map(substitute => name_key(substitute.name))
  all_differ(regulars) and all_differ(others) and not others.any(key => regulars.has(key))
}

fn all_differ(keys: [Text]) -> Bool {
  claim result == every i, one in keys {
    every j, other in keys { i == j or one != other }
  }

  for i, key in keys {
    if keys[..i].has(key) { return false }
  }

  true
}

pub spec fn teams_differ(teams: [Team]) -> Bool {
  opaque
  every i, one in teams {
    every j, other in teams { i == j or name_key(one.name) != name_key(other.name) }
  }
}

pub spec fn regulars_differ(teams: [Team]) -> Bool {
  opaque
  every i, team in teams {
    every j, other_team in teams {
      every place, one in team.bowlers {
        every other_place, other in other_team.bowlers {
          (i == j and place == other_place) or name_key(one.name) != name_key(other.name)
        }
      }
    }
  }
}

pub spec fn substitutes_differ(substitutes: [Substitute]) -> Bool {
  opaque
  every i, one in substitutes {
    every j, other in substitutes { i == j or identity(one) != identity(other) }
  }
}

pub spec fn has_none_of(team: Team, substitutes: [Substitute]) -> Bool {
  opaque
  every bowler in team.bowlers {
    every substitute in substitutes { folded(bowler.name) != identity(substitute) }
  }
}

expect Lanes { odd: 1 }.label() == "1–2" and Lanes { odd: 99 }.label() == "99–100"
