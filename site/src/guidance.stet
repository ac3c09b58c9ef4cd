// What the page tells the secretary about where things stand.
import ./amiss { Amiss }
import ./house_clock { earliest_start, exact_time_of_day, latest_start, stopwatch, time_of_day }
import ./house_rules {
  fewest_players, fewest_regulars, grace_end, last_catch_up_frame, lead_in_seconds, practice_end,
}
import ./league { League }
import ./lineup { Lineup }
import ./night { Night }
import ./pair { Pair }
import ./refusal { Refusal }
import ./schedule { is_grace_over }
import ./wording { after_the, describe, listed, ordinal, teams_after_the }

pub fn overview(night: Night) -> Text {
  started = night.pairs.count(pair => pair.has_started())
  if started == night.pairs.size {
    missing = night.pairs.sum(pair => pair.missing().size)
    if missing == 0 { return "Every pair is bowling, and everyone is here." }
    return "Every pair is bowling. Watch the door for {missing.with_noun("bowler", "bowlers")}."
  }

  waiting = night.pairs.filter(pair => not pair.has_started())
  short = waiting.sum(pair => pair.teams_where(lineup => lineup.is_short()).size)
  shortage = if short == 0 {
    "No team is waiting for a bowler."
  } else {
    "{short.with_noun("team is", "teams are")} short."
  }

  if started == 0 { return "{shortage} Tap a pair to see what happens now." }
  verb = if started == 1 { "has" } else { "have" }
  "{started} of {night.pairs.size} pairs {verb} started. {shortage}"
}

// Her answer when a team asks what happens now.
pub fn instruction(pair: Pair, now: Int, league: League, is_invented: Bool = false) -> Text {
  due = schedule.next_check(pair, now) else return after_first_ball(pair)
  if pair.clock.is_held() {
    // The device's clock may have been put back to before the breakdown.
    lost = stopwatch(max(pair.clock.time_lost(now), 0))
    return "This pair’s clock is held for a breakdown, and is {lost} behind. The others run on."
  }

  practice_ends = on_the_wall(pair, practice_end, now, league)
  grace_ends = on_the_wall(pair, grace_end, now, league)
  match due.check {
    :roll_call => at_roll_call(is_invented)
    :legal_lineup => at_lineup_check(pair, now, grace_ends)
    :practice => in_practice(pair, practice_ends, grace_ends)
    :grace => in_grace(pair, grace_ends)
    :forfeit => out_of_time(Amiss(pair))
    :first_ball => "There’s nothing more to wait for. Call the lead-off bowlers up."
  }
}

// Only the invented league begins with anyone missing.
fn at_roll_call(is_invented: Bool) -> Text {
  if is_invented {
    "Call both teams. The solid pins signed in at the door. Tap a name to mark it here or absent."
  } else {
    "Call both teams. Everyone begins as here. Tap a name to mark it absent, or here again."
  }
}

fn at_lineup_check(pair: Pair, now: Int, grace_ends: Str) -> Text {
  amiss = Amiss(pair)
  if amiss.has_illegal_team() {
    if is_grace_over(pair, now) { return out_of_time(amiss) }
    return still_in_time(amiss, grace_ends, offers_practice: true)
  }

  if amiss.has_forfeit() { return "A forfeit is recorded, so this pair can start." }
  "Both lineups are legal. Tell the captains that "
    + "the handicap is {describe(pair.handicap(), pair)}."
}

fn in_practice(pair: Pair, practice_ends: Str, grace_ends: Str) -> Text {
  practice = "Practice runs until {practice_ends}"
  if not pair.is_short() { return "{practice}, and there’s nobody to wait for." }

  // Beside a forfeit, "anyone who's missing" wouldn't say which team still has time.
  amiss = Amiss(pair)
  if amiss.has_forfeit() and amiss.has_illegal_team() {
    "{practice}. {still_in_time(amiss, grace_ends)}"
  } else {
    "{practice}. Anyone who’s missing then has until {grace_ends}."
  }
}

fn in_grace(pair: Pair, grace_ends: Str) -> Text {
  amiss = Amiss(pair)
  if amiss.has_illegal_team() { return still_in_time(amiss, grace_ends) }
  "Wait until {grace_ends} for whoever’s missing, or start now with an absentee score."
}

fn after_first_ball(pair: Pair) -> Text {
  can_catch_up = pair.missing()
    .any(spot => pair.place(spot).holder is :absentee and not pair.lineup(spot.side).has_forfeited)
  illegal = Amiss(pair).not_legal.map(team => " The {after_the(team)} aren’t legal.")
  advice = "Game one is under way.{illegal.join("")} "
    + "If a roster bowler isn’t here after all, tap the name."
  if not can_catch_up { return advice }
  "{advice} A late bowler can still replace an absentee score "
    + "through the {ordinal(last_catch_up_frame)} frame."
}

fn still_in_time(amiss: Amiss, grace_ends: Str, offers_practice: Bool = false) -> Text {
  practice = if offers_practice { "can practice, and " } else { "" }
  "{no_legal_lineup(amiss)} They {practice}have until {grace_ends} to make one."
}

fn out_of_time(amiss: Amiss) -> Text {
  "The grace period is over. {no_legal_lineup(amiss)} Fill a place now, or record the forfeit."
}

fn no_legal_lineup(amiss: Amiss) -> Text {
  "The {teams_after_the(amiss.not_legal)} have no legal lineup."
}

// What a team gives up by conceding before its grace is over.
pub fn before_conceding(pair: Pair, now: Int, league: League) -> Text {
  require not is_grace_over(pair, now)

  if pair.has_started() {
    return "Game one is under way, and they have no legal lineup."
  }

  if pair.clock.is_held() {
    left = stopwatch(grace_end - pair.clock.read(now))
    return "Their clock is held, and they still have {left} left to make a legal lineup."
  }

  "They still have until {on_the_wall(pair, grace_end, now, league)} to make a legal lineup."
}

// The time of day at which the pair's own clock will reach `reading`.
fn on_the_wall(pair: Pair, reading: Int, now: Int, league: League) -> Text {
  // Nobody knows when a held clock will get there, and a pair that's bowling has no deadlines left.
  proved require pair.clock is :running(_) and pair.stage is not :started(_)

  exact_time_of_day(reading + pair.clock.time_lost(now), league)
}

pub fn explain(refusal: Refusal, night: Night) -> Text {
  match refusal {
    :no_such_pair => "That pair has no match tonight."
    :out_of_turn => "That has already been done."
    :lineups_closed => "The lineups closed at the first ball."
    :lineup_is_legal => "A team with a legal lineup doesn’t forfeit."
    :not_ready => "This pair needs two legal lineups, or a forfeit."
    :would_not_be_legal(team) => "That would leave the {after_the(team)} with no legal lineup. "
      + "Undo the first ball, then fill a place or record the forfeit."
    :clock_has_not_run => "Start the clock first, and then record the breakdown."
    :too_early_to_hold => "A breakdown can’t be recorded until {time_of_day(0, night.league)}, "
      + "since it costs no practice before then."
    :no_such_substitute => "That isn’t one of tonight’s substitutes."
    :name_is_taken(name) =>
      "{name} is already in tonight’s matches, or among tonight’s substitutes."
    :substitute_is_busy(substitute) => {
      place = night.find(substitute).map(number => "lanes {night.pairs[number].lanes.label()}")
        else "another pair"
      "{substitute.name} is now on {place}, and can’t bowl in two places."
    }
  }
}

pub fn when_to_start(league: League) -> Text {
  "You can start the clock from {time_of_day(earliest_start, league)} to "
    + "{time_of_day(latest_start, league)}, within an hour of league time. That’s "
    + "{time_of_day(lead_in_seconds, league)} {if league.time < 12 * 60 { "am" } else { "pm" }}."
}

pub fn standing(lineup: Lineup) -> Text {
  if lineup.is_legal() { return "Legal" }
  if lineup.has_forfeited { return "Forfeit" }
  regulars = fewest_regulars - lineup.regulars()
  players = fewest_players - lineup.players()
  if players > regulars { return "Needs {players} more" }
  "Needs {regulars.with_noun("regular", "regulars")}"
}

// The few words on a pair's line about its lineups. Those that are amiss show at every width.
pub data LineupNote { words: Text, is_amiss: Bool }

pub fn lineup_note(pair: Pair) -> LineupNote {
  amiss = Amiss(pair)
  var clauses = List<Text>()
  if amiss.has_forfeit() { clauses.push("{listed(amiss.forfeited)} forfeit") }
  if amiss.has_illegal_team() { clauses.push("{listed(amiss.not_legal)} aren’t legal") }
  if clauses.is_empty() {
    return LineupNote { words: attendance(pair), is_amiss: false }
  }

  LineupNote { words: clauses.join("; "), is_amiss: true }
}

fn attendance(pair: Pair) -> Text {
  places = pair.places()
  absent = places.filter(place => place.holder is :absentee).map(place => place.regular.name)
  if not absent.is_empty() {
    return if pair.has_started() {
      "Absentee score for {listed(absent)}"
    } else {
      "Missing {listed(absent)}"
    }
  }

  substitutes = places.count(place => place.holder is :substitute(_))
  if substitutes == 0 {
    "All here"
  } else {
    "Full, with {substitutes.with_noun("substitute", "substitutes")}"
  }
}

// Returns a figure and its word, such as "4:05" and "left".
pub fn time_remaining(seconds: Int) -> (Text, Text) {
  if seconds < 0 { (stopwatch(-seconds), "over") } else { (stopwatch(seconds), "left") }
}
