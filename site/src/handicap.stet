// The handicap between two teams. It's never stored, so it can't fall behind their lineups.
import json { Json }
import ./house_rules { handicap_percent }
import ./lineup { Lineup }

// The odd-numbered lane of a pair is on the left.
pub type Side = left | right
pub Side is Json

pub type Handicap = scratch | given(to: Side, pins: Int)

pub fn between(left: Lineup, right: Lineup) -> Handicap {
  spec lead = four_places(left) - four_places(right)

  // It's 80% of the difference, with the fraction dropped, and goes to the team that's behind.
  claim match result {
    :scratch => -1 <= lead <= 1
    :given(:right, pins) => 5 * pins <= 4 * lead < 5 * (pins + 1)
    :given(:left, pins) => 5 * pins <= -4 * lead < 5 * (pins + 1)
  }

  // No team is handed enough pins to make it the favorite.
  claim if result is :given(_, pins) { 0 < pins < max(lead, -lead) }

  difference = left.total() - right.total()
  pins = difference.abs() * handicap_percent / 100
  if pins == 0 { return :scratch }
  :given(if difference > 0 { :right } else { :left }, pins)
}

spec fn four_places(lineup: Lineup) -> Int {
  places = lineup.places
  places[0].pins() + places[1].pins() + places[2].pins() + places[3].pins()
}
