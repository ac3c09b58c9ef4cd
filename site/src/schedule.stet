// Which check each pair faces next, how long it has for that, and which pair is the most urgent.
import ./handicap { Side }
import ./house_rules {
  first_ball_seconds, grace_end, hurried_roll_call_seconds, lineup_check_seconds,
  most_unhurried_pairs, practice_end, roll_call_seconds,
}
import ./pair { Pair }
import ./step_rules { is_complete, is_settled, is_waiting, team_on }

pub table Check | title: Str {
  roll_call     | "Roll call"
  legal_lineup  | "Legal lineup"
  practice      | "Practice"
  grace         | "Grace period"
  forfeit       | "Sub or forfeit"
  first_ball    | "First ball"
}

// `remaining` is in seconds, and is negative once the check is overdue.
pub data Due { check: Check, remaining: Int }

pub fn next_check(pair: Pair, now: Int) -> Due? {
  claim (result is none) == (pair.stage is :started(_))
  claim if result is some(due) { is_on_the_timetable(due, pair, pair.clock.read(now)) }
  claim if result?.check == :first_ball { pair.can_start() }

  // No team is pressed to forfeit until it has had fifteen minutes of working lanes.
  claim if result?.check == :forfeit { pair.clock.read(now) >= 15 * 60 and not is_settled(pair) }

  // Whatever its opponents do, a team that hasn't forfeited is never called to the first ball
  // unless it's legal, nor with an empty place until it has had those fifteen minutes.
  claim every side: Side {
    team = team_on(pair, side)
    if result?.check == :first_ball and not team.has_forfeited {
      team.is_legal() and (is_complete(team) or pair.clock.read(now) >= 15 * 60)
    }
  }

  reading = pair.clock.read(now)
  (check, deadline) = match pair.stage {
    :roll_call => (Check.roll_call, roll_call_deadline(pair))
    :lineup_check => (Check.legal_lineup, roll_call_deadline(pair) + lineup_check_seconds)
    :warming_up => warm_up_check(pair, reading)
    :started(_) => return none
  }

  Due { check, remaining: deadline - reading }
}

spec fn is_on_the_timetable(due: Due, pair: Pair, reading: Int) -> Bool {
  (check, deadline) = (due.check, reading + due.remaining)
  roll_call = (if pair.out_of > 9 { 45 } else { 60 }) * (pair.number + 1)
  if pair.stage == :roll_call { return check == :roll_call and deadline == roll_call }
  if pair.stage == :lineup_check { return check == :legal_lineup and deadline == roll_call + 45 }
  if reading < 600 { return check == :practice and deadline == 600 }
  if reading < 900 and is_waiting(pair) { return check == :grace and deadline == 900 }

  wait_ended = if is_waiting(pair) { 900 } else { min(max(pair.short_until, 600), 900) }
  last_check = if is_settled(pair) { Check.first_ball } else { Check.forfeit }
  check == last_check and deadline == wait_ended + 60
}

pub fn is_grace_over(pair: Pair, now: Int) -> Bool {
  claim result == (pair.clock.read(now) >= 15 * 60)

  pair.clock.read(now) >= grace_end
}

// The secretary walks down the house, so each pair's turn comes after its neighbor's.
fn roll_call_deadline(pair: Pair) -> Int {
  is_hurried = pair.out_of > most_unhurried_pairs
  (pair.number + 1) * if is_hurried { hurried_roll_call_seconds } else { roll_call_seconds }
}

fn warm_up_check(pair: Pair, reading: Int) -> (Check, Int) {
  if reading < practice_end { return (:practice, practice_end) }
  if reading < grace_end and pair.is_short() { return (:grace, grace_end) }
  wait_ended = pair.short_until.clamp(practice_end, grace_end)
  ready_at = if pair.is_short() { grace_end } else { wait_ended }
  (if pair.is_unsettled() { :forfeit } else { :first_ball }, ready_at + first_ball_seconds)
}

// A pair that's held or has started isn't counting down, so it can't be urgent.
pub fn countdown(pair: Pair, now: Int) -> Int? {
  claim (result is none) == (pair.stage is :started(_) or pair.clock is :held(_))
  claim if result is some(remaining) { next_check(pair, now)?.remaining == remaining }

  if pair.clock.is_held() { none } else { next_check(pair, now)?.remaining }
}

// Returns the position of the pair with the least time left. A tie goes to the lower lanes.
pub fn most_urgent(pairs: [Pair], now: Int) -> Int? {
  claim (result is none) == every pair in pairs { countdown(pair, now) is none }
  claim if result is some(found) {
    countdown(pairs[found], now) is some(least)
      and every pair in pairs { least <= (countdown(pair, now) else least) }
  }

  claim if result is some(found) {
    every lower in 0..found { countdown(pairs[lower], now) != countdown(pairs[found], now) }
  }

  least = try pairs.filter_map(pair => countdown(pair, now)).min()
  pairs.find_where(pair => countdown(pair, now) == least)
}

pub proof fn a_held_pair_waits(pair: Pair, now: Int, later: Int) {
  require now >= 0, later >= 0

  claim if pair.clock.is_held() { next_check(pair, now) == next_check(pair, later) }
}
