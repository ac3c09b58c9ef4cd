// What each step has to do to a pair. None of this runs: it's the words that claims are made in.
// It reads a pair's fields and doesn't call the code that takes a step, so that one slip can't
// change both.
import ./handicap { Side }
import ./lineup { Lineup, Place }
import ./pair { Pair, Spot, Stage, Step }

// `pair` is what `was` has to become, if the step is accepted at `now` on the house clock.
pub spec fn follows(was: Pair, step: Step, now: Int, pair: Pair) -> Bool {
  (every spot: Spot { place_at(pair, spot) == place_after(was, step, spot) })
    and (every side: Side { team_follows(was, step, side, team_on(pair, side)) })
    and stage_follows(was.stage, step, now, pair.stage)
    and clock_follows(was, step, now, pair)
}

// Only the place that a step names can change, and it keeps its own bowler's name and average.
spec fn place_after(was: Pair, step: Step, spot: Spot) -> Place {
  place = place_at(was, spot)
  is_open = place.holder == :absentee and not team_on(was, spot.side).has_forfeited
  match step {
    :fill(named, holder) if named == spot => Place { ..place, holder }
    :arrive_late(named, 1..=3) if named == spot and is_open => Place { ..place, holder: :bowler }
    :arrive_late(named, _) if named == spot => Place { ..place, is_sitting_out: true }
    else => place
  }
}

// A forfeit falls on the team that was named and on no other, and stands until that team is legal.
spec fn team_follows(was: Pair, step: Step, side: Side, lineup: Lineup) -> Bool {
  earlier = team_on(was, side)
  still_stands = earlier.has_forfeited and not lineup.is_legal()
  lineup.team == earlier.team and lineup.has_forfeited == (step == :forfeit(side) or still_stands)
}

spec fn stage_follows(was: Stage, step: Step, now: Int, stage: Stage) -> Bool {
  match step {
    :finish_roll_call => stage == :lineup_check
    :begin_practice => stage == :warming_up
    :start => stage is :started(at) and at == now
    else => stage == was
  }
}

// Only a breakdown holds the clock, and no step makes it jump.
spec fn clock_follows(was: Pair, step: Step, now: Int, pair: Pair) -> Bool {
  is_held = match step {
    :hold => true
    :resume | :start => false
    else => was.clock.is_held()
  }

  pair.clock.is_held() == is_held and pair.clock.read(now) == was.clock.read(now)
}

pub spec fn team_on(pair: Pair, side: Side) -> Lineup {
  match side {
    :left => pair.left
    :right => pair.right
  }
}

pub spec fn place_at(pair: Pair, spot: Spot) -> Place {
  team_on(pair, spot.side).places[spot.position]
}
