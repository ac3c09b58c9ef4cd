// No team, person or pair of lanes is in a night twice. None of this runs. It looks at the pairs
// themselves, as the page shows them, and holds after any steps, undos and walk-ins.
import ./handicap { Side }
import ./league { League, PairNumber, has_none_of, name_key, regulars_differ, substitutes_differ }
import ./night { Night, are_newcomers, is_listed }
import ./pair { Spot, no_substitute_holds_two_places }
import ./step_rules { bowls_on, place_at, team_on }

pub proof fn the_lanes_are_in_order(night: Night, lower: PairNumber, higher: PairNumber) {
  require lower < higher < night.pairs.size

  claim night.pairs[lower].lanes.odd + 1 < night.pairs[higher].lanes.odd
}

pub proof fn no_team_is_in_twice(
  night: Night,
  one: PairNumber,
  side: Side,
  other: PairNumber,
  other_side: Side,
) {
  require night.league.names_differ(), one < night.pairs.size, other < night.pairs.size
  require one != other or side != other_side

  claim name_key(team_on(night.pairs[one], side).team)
    != name_key(team_on(night.pairs[other], other_side).team)
}

pub proof fn no_bowler_is_in_twice(
  night: Night,
  one: PairNumber,
  spot: Spot,
  other: PairNumber,
  other_spot: Spot,
) {
  require night.league.names_differ(), one < night.pairs.size, other < night.pairs.size
  require one != other or spot != other_spot

  claim name_key(place_at(night.pairs[one], spot).regular.name)
    != name_key(place_at(night.pairs[other], other_spot).regular.name)

  has_its_own_bowler(night, one, spot)
  has_its_own_bowler(night, other, other_spot)
  prove regulars_differ(night.league.teams)
  prove (one == other and spot.side == other_spot.side)
    or team_at(night.league, one, spot.side) != team_at(night.league, other, other_spot.side)
}

// Whoever substitutes in one place isn't any place's own bowler, or the substitute in another.
pub proof fn no_substitute_is_in_twice(
  night: Night,
  one: PairNumber,
  spot: Spot,
  other: PairNumber,
  other_spot: Spot,
) {
  require night.league.names_differ(), one < night.pairs.size, other < night.pairs.size

  spec here = place_at(night.pairs[one], spot)
  spec there = place_at(night.pairs[other], other_spot)
  claim if here.holder is :substitute(substitute) {
    name_key(substitute.name) != name_key(there.regular.name)
  }

  claim if here.holder is :substitute(substitute) and there.holder is :substitute(another) {
    (one == other and spot == other_spot) or name_key(substitute.name) != name_key(another.name)
  }

  has_its_own_bowler(night, other, other_spot)
  prove are_newcomers(night.substitutes, night.league)
  prove substitutes_differ(night.substitutes)
  prove has_none_of(
    night.league.teams[team_at(night.league, other, other_spot.side)],
    night.substitutes,
  )
  no_substitute_holds_two_places(night.pairs[one], spot)
  prove if here.holder is :substitute(substitute) {
    bowls_on(night.pairs[one], substitute) and is_listed(substitute, night.substitutes)
  }

  prove if there.holder is :substitute(another) { bowls_on(night.pairs[other], another) }
}

// The position among the league's teams of the one on this side of a pair.
spec fn team_at(league: League, number: PairNumber, side: Side) -> Int {
  if side == :left { league.matches[number].left } else { league.matches[number].right }
}

proof fn has_its_own_bowler(night: Night, number: PairNumber, spot: Spot) {
  require number < night.pairs.size

  spec team = team_at(night.league, number, spot.side)
  claim 0 <= team < night.league.teams.size
  claim place_at(night.pairs[number], spot).regular
    == night.league.teams[team].bowlers[spot.position]
}
