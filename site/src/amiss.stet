// What's amiss with a pair's two lineups. The line, the sheet, the advice and the sentences all
// take their teams from here.
import ./handicap { Side }
import ./pair { Pair }
import ./step_rules { team_on }

// Each list has the left team first. A team that has forfeited isn't also listed as not legal.
pub data Amiss { forfeited: List<Text>, not_legal: List<Text> }

pub fn Amiss.new(pair: Pair) -> Amiss {
  claim every name: Text {
    result.forfeited.has(name) == any side: Side {
      team_on(pair, side).team == name and team_on(pair, side).has_forfeited
    }
  }

  claim every name: Text {
    result.not_legal.has(name) == any side: Side {
      team = team_on(pair, side)
      team.team == name and not team.is_legal() and not team.has_forfeited
    }
  }

  var amiss = Amiss { forfeited: [], not_legal: [] }
  for side in Side.all {
    lineup = pair.lineup(side)
    if lineup.has_forfeited { amiss.forfeited.push(lineup.team) }
    if lineup.is_unsettled() { amiss.not_legal.push(lineup.team) }
  }

  amiss
}

pub fn Amiss.has_forfeit(self) -> Bool { not @forfeited.is_empty() }

pub fn Amiss.has_illegal_team(self) -> Bool { not @not_legal.is_empty() }
