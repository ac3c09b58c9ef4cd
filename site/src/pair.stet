// One pair of lanes, and the steps that take it from roll call to the first ball.
import json { Json }
import ./handicap { Handicap, Side, four_places, four_places_in_game_two, makes_up_for }
import ./league { Lanes, League, PairNumber, Position, Substitute, identity }
import ./lineup { Frame, Holder, Lineup, Place }
import ./pair_clock { PairClock }
import ./refusal { Refusal }
import ./step_rules {
  allows, bowls_on, follows, holds_no_other_place, is_awaited, is_drawn, is_waiting, may_bowl,
  place_at, places_held, team_on,
}

// One of a pair's eight places.
pub data Spot { side: Side, position: Position }
pub Spot is Json

// If she missed it, `at` is when she learned of it, and it was thrown at some time before that.
pub data FirstBall { at: Int, was_missed: Bool }

// While a pair is warming up, its clock takes it through practice and the grace period.
pub type Stage = roll_call | lineup_check | warming_up | started(FirstBall)

pub type Step =
  | fill(spot: Spot, holder: Holder)
  | finish_roll_call
  | begin_practice
  | forfeit(side: Side)
  | hold
  | resume
  | start
  | missed_start
  | arrive_late(spot: Spot, frame: Frame)
  // A correction: this bowler was taken to be in game one, and isn't here after all.
  | not_here(spot: Spot)

pub Step is Json

pub type Pair {
  pub readonly number: PairNumber,
  // How many pairs the night has, which sets the pace of the roll calls.
  pub readonly out_of: Int,
  pub readonly lanes: Lanes,
  pub readonly left: Lineup,
  pub readonly right: Lineup,
  pub readonly stage: Stage = :roll_call,
  pub readonly clock: PairClock = :running(0),
  // What the pair's clock read at the latest step that found it short. Once the pair is complete,
  // that's when its wait ended.
  pub readonly short_until: Int = 0,
}
  // No game is ever under way without two legal lineups or a forfeit.
  claim if @stage is :started(_) { may_bowl(@left, @right) }
  // A team with a legal lineup never has a forfeit against it.
  claim not (@left.has_forfeited and @left.is_legal())
  claim not (@right.has_forfeited and @right.is_legal())
  // No substitute holds two places, whatever averages they've been given.
  claim every substitute: Substitute {
    places_held(@left, substitute) + places_held(@right, substitute) <= 1
  }

// The last claim above counts places. This one looks at each of them.
pub proof fn no_substitute_holds_two_places(pair: Pair, one: Spot) {
  claim if place_at(pair, one).holder is :substitute(substitute) {
    holds_no_other_place(pair, one, substitute)
  }
}

pub fn Pair.new(league: League, number: PairNumber, missing: [Text]) -> Pair {
  require number < league.matches.size

  claim every substitute: Substitute { not bowls_on(result, substitute) }
  claim result.number == number and result.stage == :roll_call and result.clock == :running(0)
  claim not result.left.has_forfeited and not result.right.has_forfeited
  claim is_drawn(result, league)

  drawn = league.matches[number]
  Pair {
    number,
    out_of: league.matches.size,
    lanes: drawn.lanes,
    left: Lineup(league.teams[drawn.left], missing),
    right: Lineup(league.teams[drawn.right], missing),
  }
}

pub fn Pair.lineup(self, side: Side) -> read Lineup {
  if side == :left { @left } else { @right }
}

pub fn Pair.place(self, spot: Spot) -> read Place { @lineup(spot.side).places[spot.position] }

pub fn Pair.places(self) -> List<Place> { @left.places[..] + @right.places[..] }

// The places whose own bowlers haven't come yet.
pub fn Pair.missing(self) -> List<Spot> {
  claim every spot: Spot { result.has(spot) == is_awaited(place_at(self, spot)) }

  var spots = List<Spot>()
  for side in Side.all {
    for position, place in @lineup(side).places {
      if place.is_missing() { spots.push(Spot { side, position }) }
    }
  }

  spots
}

pub fn Pair.teams_where(self, is_wanted: fn(Lineup) -> Bool) -> List<Text> {
  [@left, @right].filter(is_wanted).map(lineup => lineup.team)
}

pub fn Pair.handicap(self) -> Handicap {
  claim makes_up_for(result, four_places(@left) - four_places(@right))

  handicap.between(@left, @right)
}

pub fn Pair.next_game_handicap(self) -> Handicap {
  claim makes_up_for(result, four_places_in_game_two(@left) - four_places_in_game_two(@right))

  prove four_places(@left.for_next_game()) == four_places_in_game_two(@left)
  prove four_places(@right.for_next_game()) == four_places_in_game_two(@right)
  handicap.between(@left.for_next_game(), @right.for_next_game())
}

pub fn Pair.has_started(self) -> Bool { @stage is :started(_) }

pub fn Pair.has_forfeit(self) -> Bool { @left.has_forfeited or @right.has_forfeited }

pub fn Pair.is_unsettled(self) -> Bool { @left.is_unsettled() or @right.is_unsettled() }

// Whether there's anyone worth waiting for. A team that has forfeited isn't, but the other may be.
pub fn Pair.is_short(self) -> Bool {
  claim result == is_waiting(self)

  (@left.is_short() and not @left.has_forfeited) or (@right.is_short() and not @right.has_forfeited)
}

pub fn Pair.has_substitute(self, substitute: Substitute) -> Bool {
  claim result == bowls_on(self, substitute)

  @left.places.any(it => it.is_held_by(substitute))
    or @right.places.any(it => it.is_held_by(substitute))
}

pub fn Pair.has_in_other_place(self, spot: Spot, substitute: Substitute) -> Bool {
  claim result != holds_no_other_place(self, spot, substitute)

  for side in Side.all {
    for position, place in @lineup(side).places {
      if place.is_held_by(substitute) and spot != Spot { side, position } { return true }
    }
  }

  false
}

pub fn Pair.can_start(self) -> Bool {
  claim result == (@stage is not :started(_) and may_bowl(@left, @right))

  if @has_started() { return false }
  @has_forfeit() or (@left.is_legal() and @right.is_legal())
}

// `now` is the time on the house clock.
pub fn Pair.apply(edit self, step: Step, now: Int) {
  claim succeeds == allows(old self, step)
  claim if fails { identical(self, old self) }
  claim if succeeds { follows(old self, step, now, self) }
  claim @number == old @number and @out_of == old @out_of and @lanes == old @lanes
  claim every league: League { is_drawn(self, league) or not is_drawn(old self, league) }
  claim every substitute: Substitute {
    if bowls_on(self, substitute) and not bowls_on(old self, substitute) {
      step is :fill(_, :substitute(sent_in)) and identity(sent_in) == identity(substitute)
    }
  }

  // A pair can start exactly when both teams have a legal lineup or a forfeit is recorded.
  claim if step is :start | :missed_start and old @stage is not :started(_) {
    succeeds == may_bowl(old @left, old @right)
      and succeeds == (@stage is :started(ball) and ball.at == now)
  }

  // Once a game is under way, nobody who is bowling in it is ever taken out, except a roster bowler
  // whom a correction names.
  claim if old @stage is :started(_) {
    every spot: Spot {
      place_at(old self, spot).holder == :absentee
        or place_at(self, spot).holder == place_at(old self, spot).holder
        or (step == :not_here(spot) and place_at(old self, spot).holder == :bowler)
    }
  }

  // Nobody who has come in is left out of game two, whatever the frame.
  claim if succeeds and step is :arrive_late(spot, _) {
    team_on(self, spot.side).for_next_game().places[spot.position].holder == :bowler
  }

  // A correction never moves the first ball or forfeits a game, and its bowler can still come.
  claim if succeeds and step is :not_here(spot) {
    @stage == old @stage
      and @left.has_forfeited == old @left.has_forfeited
      and @right.has_forfeited == old @right.has_forfeited
      and allows(self, :arrive_late(spot, 1))
  }

  was_short = @is_short()
  match step {
    :fill(spot, holder) => @fill(spot, holder)
    :finish_roll_call => @advance(:roll_call, :lineup_check)
    :begin_practice => @advance(:lineup_check, :warming_up)
    :forfeit(side) => @forfeit(side)
    :hold if not @clock.is_held() and not @has_started() => @clock = @clock.held_at(now)
    :resume if @clock.is_held() => @clock = @clock.resumed_at(now)
    :hold | :resume => fail Refusal.out_of_turn
    :start => @start(FirstBall { at: now, was_missed: false })
    :missed_start => @start(FirstBall { at: now, was_missed: true })
    :arrive_late(spot, frame) => @arrive_late(spot, frame)
    :not_here(spot) => @correct(spot)
  }

  if was_short { @short_until = @clock.read(now) }
  prove follows(old self, step, now, self) by { cases step }
}

fn Pair.advance(edit self, from: Stage, to: Stage) {
  proved require to is not :started(_)

  if @stage != from { fail Refusal.out_of_turn }
  @stage = to
}

fn Pair.fill(edit self, spot: Spot, holder: Holder) {
  claim if succeeds { @place(spot).holder == holder }
  claim every other: Spot { other == spot or @place(other) == (old self).place(other) }

  if @has_started() { fail Refusal.lineups_closed }
  if holder is :substitute(substitute) {
    // Their own place is allowed, since that's how a walk-in is entered again. `Night.apply`
    // refuses it to a substitute who is chosen from the list.
    if @has_in_other_place(spot, substitute) { fail Refusal.substitute_is_busy(substitute) }
  } else if @place(spot).holder == holder {
    fail Refusal.out_of_turn
  }

  edit lineup = if spot.side == :left { @left } else { @right }
  lineup.places[spot.position].holder = holder
  if lineup.is_legal() { lineup.has_forfeited = false }
}

fn Pair.forfeit(edit self, side: Side) {
  edit lineup = if side == :left { @left } else { @right }
  if lineup.is_legal() { fail Refusal.lineup_is_legal }
  if lineup.has_forfeited { fail Refusal.out_of_turn }
  lineup.has_forfeited = true
}

// Neither a check that was skipped nor a breakdown stands in the way. If a ball has been thrown,
// the lanes must be working again.
fn Pair.start(edit self, ball: FirstBall) {
  if @has_started() { fail Refusal.out_of_turn }
  if not @can_start() { fail Refusal.not_ready }
  @stage = :started(ball)
  @clock = @clock.resumed_at(ball.at)
}

fn Pair.arrive_late(edit self, spot: Spot, frame: Frame) {
  spec was = (old self).place(spot).holder
  spec is_in_time =
    frame <= 3 and was == :absentee and not (old self).lineup(spot.side).has_forfeited
  claim succeeds == (old @has_started() and (old self).place(spot).is_missing())
  claim if succeeds {
    @place(spot).holder == if is_in_time { :bowler } else { was }
  }

  claim every other: Spot { other == spot or @place(other) == (old self).place(other) }

  if not @has_started() or not @place(spot).is_missing() { fail Refusal.out_of_turn }
  edit lineup = if spot.side == :left { @left } else { @right }
  if lineup.has_forfeited {
    lineup.places[spot.position].is_sitting_out = true
  } else {
    lineup.places[spot.position] = lineup.places[spot.position].after_late_arrival(frame)
  }
}

// This is refused if it would leave a game under way without two legal lineups or a forfeit.
fn Pair.correct(edit self, spot: Spot) {
  claim succeeds == allows(old self, :not_here(spot))

  if not @has_started() or @place(spot).holder != :bowler { fail Refusal.out_of_turn }
  var corrected = copy @lineup(spot.side)
  corrected.places[spot.position] = Place { regular: @place(spot).regular, holder: :absentee }
  if not corrected.is_legal() and not @has_forfeit() {
    fail Refusal.would_not_be_legal(corrected.team)
  }

  if spot.side == :left { @left = corrected } else { @right = corrected }
}
