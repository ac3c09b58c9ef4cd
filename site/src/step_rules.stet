// When each step has to be accepted, and what it has to do to a pair. None of this runs: it's the
// words that claims are made in. It reads a pair's fields and calls none of Pair's methods, so that
// one slip can't change both.
import ./handicap { Side }
import ./league { League, Position, Substitute, Team, identity }
import ./lineup { Lineup, Place }
import ./pair { Pair, Spot, Stage, Step }

// Whether the pair, taken by itself, has to accept the step. It has to refuse any other.
pub spec fn allows(pair: Pair, step: Step) -> Bool {
  is_bowling = pair.stage is :started(_)
  match step {
    :fill(spot, :substitute(substitute)) =>
      not is_bowling and holds_no_other_place(pair, spot, substitute)
    :fill(spot, holder) => not is_bowling and place_at(pair, spot).holder != holder
    :finish_roll_call => pair.stage == :roll_call
    :begin_practice => pair.stage == :lineup_check
    :forfeit(side) => not team_on(pair, side).is_legal() and not team_on(pair, side).has_forfeited
    :hold => not is_bowling and pair.clock is :running(_)
    :resume => pair.clock is :held(_)
    :start | :missed_start => not is_bowling and may_bowl(pair.left, pair.right)
    :arrive_late(spot, _) => is_bowling and is_awaited(place_at(pair, spot))
    :not_here(spot) =>
      is_bowling and place_at(pair, spot).holder == :bowler and can_spare_a_regular(pair, spot.side)
  }
}

// With one of its own bowlers fewer, the team is still legal, or else a forfeit lets the pair bowl.
spec fn can_spare_a_regular(pair: Pair, side: Side) -> Bool {
  places = team_on(pair, side).places
  is_full = every place in places { place.holder != :absentee }
  (is_full and places.count(place => place.holder is :bowler) >= 3)
    or pair.left.has_forfeited
    or pair.right.has_forfeited
}

pub spec fn may_bowl(left: Lineup, right: Lineup) -> Bool {
  (left.is_legal() and right.is_legal()) or left.has_forfeited or right.has_forfeited
}

pub spec fn bowls_on(pair: Pair, substitute: Substitute) -> Bool {
  (any place in pair.left.places { holds(place, substitute) })
    or (any place in pair.right.places { holds(place, substitute) })
}

pub spec fn holds_no_other_place(pair: Pair, spot: Spot, substitute: Substitute) -> Bool {
  opaque
  every other: Spot {
    other == spot or not holds(place_at(pair, other), substitute)
  }
}

// Someone of the substitute's name is in the place, on whatever average.
pub spec fn holds(place: Place, substitute: Substitute) -> Bool {
  place.holder is :substitute(held) and identity(held) == identity(substitute)
}

pub spec fn places_held(lineup: Lineup, substitute: Substitute) -> Int {
  lineup.places.count(place => holds(place, substitute))
}

pub spec fn is_awaited(place: Place) -> Bool {
  place.holder != :bowler and not place.is_sitting_out
}

// A pair waits for each team that has an empty place or isn't legal, and that hasn't forfeited.
pub spec fn is_waiting(pair: Pair) -> Bool {
  any side: Side {
    not is_complete(team_on(pair, side)) and not team_on(pair, side).has_forfeited
  }
}

pub spec fn is_settled(pair: Pair) -> Bool {
  every side: Side {
    team_on(pair, side).is_legal() or team_on(pair, side).has_forfeited
  }
}

pub spec fn is_complete(lineup: Lineup) -> Bool {
  lineup.is_legal() and every place in lineup.places { place.holder != :absentee }
}

// `pair` is what `was` has to become, if the step is accepted at `now` on the house clock.
pub spec fn follows(was: Pair, step: Step, now: Int, pair: Pair) -> Bool {
  (every spot: Spot { place_at(pair, spot) == place_after(was, step, spot) })
    and (every side: Side { team_follows(was, step, side, team_on(pair, side)) })
    and stage_follows(was.stage, step, now, pair.stage)
    and clock_follows(was, step, now, pair)
    and pair.short_until == if is_waiting(was) { was.clock.read(now) } else { was.short_until }
}

// Only the place that a step names can change, and it keeps its own bowler's name and average.
spec fn place_after(was: Pair, step: Step, spot: Spot) -> Place {
  place = place_at(was, spot)
  is_open = place.holder == :absentee and not team_on(was, spot.side).has_forfeited
  match step {
    :fill(named, holder) if named == spot => Place { ..place, holder }
    :arrive_late(named, 1..=3) if named == spot and is_open => Place { ..place, holder: :bowler }
    :arrive_late(named, _) if named == spot => Place { ..place, is_sitting_out: true }
    :not_here(named) if named == spot => Place { ..place, holder: :absentee, is_sitting_out: false }
    else => place
  }
}

// A forfeit falls on the team that was named and on no other, and stands until that team is legal.
spec fn team_follows(was: Pair, step: Step, side: Side, lineup: Lineup) -> Bool {
  earlier = team_on(was, side)
  still_stands = earlier.has_forfeited and not lineup.is_legal()
  lineup.team == earlier.team and lineup.has_forfeited == (step == :forfeit(side) or still_stands)
}

spec fn stage_follows(was: Stage, step: Step, now: Int, stage: Stage) -> Bool {
  match step {
    :finish_roll_call => stage == :lineup_check
    :begin_practice => stage == :warming_up
    :start => stage is :started(ball) and ball.at == now and not ball.was_missed
    :missed_start => stage is :started(ball) and ball.at == now and ball.was_missed
    else => stage == was
  }
}

// Only a breakdown holds the clock, and no step makes it jump.
spec fn clock_follows(was: Pair, step: Step, now: Int, pair: Pair) -> Bool {
  is_held = match step {
    :hold => true
    :resume | :start | :missed_start => false
    else => was.clock.is_held()
  }

  pair.clock.is_held() == is_held and pair.clock.read(now) == was.clock.read(now)
}

// The pair has the lanes, the teams and the bowlers of its match in the league.
pub spec fn is_drawn(pair: Pair, league: League) -> Bool {
  drawn = league.matches.get(pair.number) else return false
  pair.out_of == league.matches.size
    and pair.lanes == drawn.lanes
    and is_of(pair.left, league.teams[drawn.left])
    and is_of(pair.right, league.teams[drawn.right])
}

spec fn is_of(lineup: Lineup, team: Team) -> Bool {
  lineup.team == team.name
    and every position: Position { lineup.places[position].regular == team.bowlers[position] }
}

pub spec fn team_on(pair: Pair, side: Side) -> Lineup {
  match side {
    :left => pair.left
    :right => pair.right
  }
}

pub spec fn place_at(pair: Pair, spot: Spot) -> Place {
  team_on(pair, spot.side).places[spot.position]
}
