// The handicap between two teams. It's never stored, so it can't fall behind their lineups.
import json { Json }
import ./house_rules { handicap_percent }
import ./lineup { Lineup, Place }

// The odd-numbered lane of a pair is on the left.
pub type Side = left | right
pub Side is Json

pub type Handicap = scratch | given(to: Side, pins: Int)

pub fn between(left: Lineup, right: Lineup) -> Handicap {
  spec lead = four_places(left) - four_places(right)
  claim makes_up_for(result, lead)

  // No team is handed enough pins to make it the favorite.
  claim if result is :given(_, pins) { 0 < pins < max(lead, -lead) }

  difference = left.total() - right.total()
  pins = difference.abs() * handicap_percent / 100
  if pins == 0 { return :scratch }
  :given(if difference > 0 { :right } else { :left }, pins)
}

// It's 80% of the left team's lead, with the fraction dropped, and goes to the team that's behind.
pub spec fn makes_up_for(handicap: Handicap, lead: Int) -> Bool {
  match handicap {
    :scratch => -1 <= lead <= 1
    :given(:right, pins) => pins > 0 and 5 * pins <= 4 * lead < 5 * (pins + 1)
    :given(:left, pins) => pins > 0 and 5 * pins <= -4 * lead < 5 * (pins + 1)
  }
}

pub spec fn four_places(lineup: Lineup) -> Int {
  places = lineup.places
  places[0].pins() + places[1].pins() + places[2].pins() + places[3].pins()
}

pub spec fn four_places_in_game_two(lineup: Lineup) -> Int {
  [first, second, third, anchor] = lineup.places
  in_game_two(first) + in_game_two(second) + in_game_two(third) + in_game_two(anchor)
}

// Everyone who has come by then, however late, bowls game two on their own average.
spec fn in_game_two(place: Place) -> Int {
  if place.is_sitting_out { place.regular.average } else { place.pins() }
}
