// A league's people and matches, and the limits on them.
import json { Json }
import unicode

pub const team_size = 4
pub const fewest_teams = 2
pub const most_teams = 24
pub const most_substitutes = 20
pub const most_matches = most_teams / 2
pub const longest_name = 30
pub const last_lane = 100

pub type Name = Text where 1 <= it.char_count() <= longest_name and unicode.trim(it) == it

// Names that differ only in case have the same key.
pub fn name_key(name: Str) -> Text { unicode.fold_full(name) }

pub type Average = Int where 0 <= it <= 300

// In minutes since midnight.
pub type LeagueTime = Int where 8 * 60 <= it <= 22 * 60

// A place in a team's order, from the lead-off bowler to the anchor.
pub type Position = Int where 0 <= it < team_size

// A night's pairs are numbered along the house, so 0 is the match on the lowest lanes.
pub type PairNumber = Int where 0 <= it < most_matches

// A pair of lanes, which is known by the lower of the two.
pub data Lanes { odd: Int } where 1 <= odd < last_lane and odd % 2 == 1
pub Lanes is Json

pub fn Lanes.label(self) -> Text { "{@odd}–{@odd + 1}" }

pub data Bowler { name: Name, average: Average }
pub Bowler is Json

pub data Team { name: Name, bowlers: [Bowler; team_size] }
pub Team is Json

// Any team may borrow a substitute. The first four are the invented league's, whom saved nights
// know by these names.
pub type Substitute = marv | priya | gus | june | other(Bowler)
pub Substitute is Json

pub fn Substitute.full_name(self) -> Str {
  match self {
    :marv => "Marv Delaney"
    :priya => "Priya Raman"
    :gus => "Gus Lindqvist"
    :june => "June Abara"
    :other(bowler) => bowler.name
  }
}

pub fn Substitute.average(self) -> Average {
  claim if self is :other(bowler) { result == bowler.average }

  match self {
    :marv => 188
    :priya => 164
    :gus => 141
    :june => 119
    :other(bowler) => bowler.average
  }
}

// `left` and `right` are positions among the league's teams.
pub data Match { lanes: Lanes, left: Int, right: Int }
pub Match is Json

// Its limits are checked whenever one is made, or read from a save.
pub data League {
  name: Name,
  house: Name,
  time: LeagueTime,
  teams: List<Team>,
  substitutes: List<Substitute>,
  matches: List<Match>,
}
  where fewest_teams <= teams.size <= most_teams
    and substitutes.size <= most_substitutes
    and 1 <= matches.size <= most_matches
    and matches.all(it => 0 <= it.left < teams.size and 0 <= it.right < teams.size)
    and are_apart(matches)

pub League is Json

// Hers has its names checked too. The invented one is a constant, whose names a test checks, since
// the prover can't work out how they fold.
pub type OwnLeague = League where it.names_differ()

pub fn League.names_differ(self) -> Bool {
  have_own_names(@teams) and are_different_people(@teams, @substitutes)
}

// In a paste, this stands where a substitute's team would.
pub fn means_substitute(team: Str) -> Bool { name_key(team) == "sub" }

// The matches are in lane order, and no team or pair of lanes is matched twice.
fn are_apart(matches: [Match]) -> Bool {
  for i, one in matches {
    if one.left == one.right { return false }
    for earlier in matches[..i] {
      if earlier.lanes.odd >= one.lanes.odd or earlier.has(one.left) or earlier.has(one.right) {
        return false
      }
    }
  }

  true
}

fn Match.has(self, team: Int) -> Bool { @left == team or @right == team }

fn have_own_names(teams: [Team]) -> Bool {
  all_differ(teams.map(team => Text(team.name)))
    and not teams.any(team => means_substitute(team.name))
}

fn are_different_people(teams: [Team], substitutes: [Substitute]) -> Bool {
  regulars = teams.flat_map(team => team.bowlers.map(bowler => Text(bowler.name)))
  all_differ(regulars + substitutes.map(substitute => Text(substitute.full_name())))
}

fn all_differ(names: [Text]) -> Bool {
  Set.of(names.map(name => name_key(name))).size == names.size
}

expect Lanes { odd: 1 }.label() == "1–2" and Lanes { odd: 99 }.label() == "99–100"
