// What the secretary reads aloud. Each sentence is made by comparing a pair before and after a
// step, so it reports what the rules did and never decides anything itself.
import ./amiss { Amiss }
import ./handicap { Handicap, Side }
import ./house_clock { time_of_day }
import ./league { League }
import ./lineup { Frame, Place }
import ./night { Change }
import ./pair { FirstBall, Pair, Spot }

const ordinals: List<Text> = [
  "first", "second", "third", "fourth", "fifth", "sixth", "seventh", "eighth", "ninth", "tenth",
]

pub fn ordinal(frame: Frame) -> Text { ordinals[frame - 1] }

pub fn sentence(change: Change) -> Text {
  pair = change.after
  here = "lanes {pair.lanes.label()}"
  match change.step {
    :fill(spot, _) =>
      "{filling(change, spot)}, so {handicap_news(change)}.{legality_news(change, spot.side)}"
    :arrive_late(spot, frame) =>
      "{late_ruling(pair, spot, frame)}, so {handicap_news(change)}{next_game_news(change)}."
    :not_here(spot) => "{correction(pair.place(spot))}, so {handicap_news(change)}"
      + "{next_game_news(change)}.{legality_news(change, spot.side)}"
    :finish_roll_call => "Roll call is done on {here}, and {roll_call_news(pair)}."
    :begin_practice =>
      "Lineups are checked on {here}, where the handicap is {describe(pair.handicap(), pair)}."
    :forfeit(side) =>
      "The {after_the(pair.lineup(side).team)} have no legal lineup, and forfeit game one."
    :hold => "There’s a breakdown on {here}, so their clock is held until it’s fixed."
    :resume => "The breakdown on {here} is fixed, and their clock goes on from where it stopped."
    :start | :missed_start => "First ball on {here}, where {opening_news(pair)}."
  }
}

pub fn describe(handicap: Handicap, pair: Pair) -> Text {
  match handicap {
    :scratch => "zero"
    :given(side, pins) =>
      "{pins.with_noun("pin", "pins")} for the {after_the(pair.lineup(side).team)}"
  }
}

pub fn start_time(ball: FirstBall, league: League) -> Text {
  time = time_of_day(ball.at, league)
  if ball.was_missed { "by {time}" } else { time }
}

pub fn time_of(change: Change, league: League) -> Text {
  if change.after.stage is :started(ball) and not change.before.has_started() {
    start_time(ball, league)
  } else {
    time_of_day(change.at, league)
  }
}

// A team's name as it follows "the", so that nobody has to say "the The Misfits".
pub fn after_the(team: Str) -> Text {
  (first_word, some(rest)) = team.cut(' ') else return team
  if first_word.equals_no_case_ascii("the") { rest.trim() } else { team }
}

// One team or both, as in "Otters and the Misfits".
pub fn teams_after_the(teams: [Text]) -> Text { teams.map(after_the).join(" and the ") }

// Joins names as in "Ann, Bo and Cy".
pub fn listed(names: [Text]) -> Text {
  if names.size < 2 { return names.join("") }
  last = names.size - 1
  "{names[..last].join(", ")} and {names[last]}"
}

fn handicap_news(change: Change) -> Text {
  pair = change.after
  (before, after) = (change.before.handicap(), pair.handicap())
  if before == after { return "the handicap stays at {describe(after, pair)}" }
  if before is :given(old_side, old_pins) and after is :given(side, pins) and side == old_side {
    verb = if pins > old_pins { "rises" } else { "drops" }
    return "the handicap {verb} from {old_pins} to {describe(after, pair)}"
  }

  "the handicap changes from {describe(before, pair)} to {describe(after, pair)}"
}

fn next_game_news(change: Change) -> Text {
  (was, pair) = (change.before, change.after)
  next = pair.next_game_handicap()
  if next != pair.handicap() { return ", and in game two becomes {describe(next, pair)}" }

  // If an earlier sentence gave game two a figure of its own, this one has to take that back.
  if was.next_game_handicap() != was.handicap() { ", and is now the same in game two" } else { "" }
}

fn filling(change: Change, spot: Spot) -> Text {
  place = change.after.place(spot)
  name = place.regular.name
  match (change.before.place(spot).holder, place.holder) {
    (:substitute(substitute), :bowler) =>
      "{name} is here before the first ball and takes over from {substitute.name}"
    (_, :bowler) => "{name} is here before the first ball and bowls the whole game"
    (_, :substitute(substitute)) =>
      "{substitute.name} bowls for {name} on an average of {place.pins()}"
    (_, :absentee) => "{name} isn’t here and takes an absentee score of {place.pins()}"
  }
}

fn late_ruling(pair: Pair, spot: Spot, frame: Frame) -> Text {
  place = pair.place(spot)
  arrival = "{place.regular.name} arrived in the {ordinal(frame)} frame"
  if pair.lineup(spot.side).has_forfeited {
    return "{arrival} of a forfeited game and can’t catch up"
  }

  match place.holder {
    :bowler => "{arrival} and catches up"
    :substitute(substitute) => "{arrival} and sits out while {substitute.name} finishes the game"
    :absentee => "{arrival}, too late to catch up, and takes an absentee score of {place.pins()}"
  }
}

fn correction(place: Place) -> Text {
  "{place.regular.name} isn’t here after all and takes an absentee score of {place.pins()}"
}

fn legality_news(change: Change, side: Side) -> Text {
  before = change.before.lineup(side)
  after = change.after.lineup(side)
  if before.is_legal() == after.is_legal() { return "" }
  if before.is_legal() {
    return " The {after_the(after.team)} no longer have a legal lineup."
  }

  lifted = if before.has_forfeited { ", and their forfeit is lifted" } else { "" }
  " The {after_the(after.team)} now have a legal lineup{lifted}."
}

fn roll_call_news(pair: Pair) -> Text {
  names = pair.missing().map(spot => pair.place(spot).regular.name)
  if names.is_empty() { "everyone is here" } else { "we’re missing {listed(names)}" }
}

fn opening_news(pair: Pair) -> Text {
  amiss = Amiss(pair)
  if not amiss.has_forfeit() { return "the handicap is {describe(pair.handicap(), pair)}" }
  "the {teams_after_the(amiss.forfeited)} have forfeited game one"
}
