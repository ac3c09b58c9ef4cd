// A pair's own clock, which follows the house clock except while its lanes are broken down. Both
// count the seconds since ten to league time.
//
// Before then there's no practice to lose, so no pair is behind. A breakdown that she recorded
// before an early start holds the clock only once practice has begun.

pub type PairClock = running(behind: Int) | held(reading: Int)

pub fn PairClock.read(self, now: Int) -> Int {
  if now < 0 { return now }
  match self {
    :running(behind) => now - behind
    :held(reading) => reading
  }
}

pub fn PairClock.is_held(self) -> Bool { self is :held(_) }

// How long the pair has lost to breakdowns so far.
pub fn PairClock.time_lost(self, now: Int) -> Int { now - @read(now) }

pub fn PairClock.held_at(self, now: Int) -> PairClock { :held(@read(max(now, 0))) }

pub fn PairClock.resumed_at(self, now: Int) -> PairClock { :running(@time_lost(now)) }

// Until practice begins, a clock is never behind, and a breakdown that's over by then costs
// nothing.
pub proof fn no_time_is_lost_before_practice(clock: PairClock, broken_at: Int, now: Int) {
  require broken_at < 0, now < 0

  claim clock.read(now) == now
  claim clock.held_at(broken_at) == clock.held_at(0)
  claim clock.resumed_at(now) == :running(0)
}

pub proof fn a_running_clock_keeps_time(clock: PairClock, now: Int, later: Int) {
  require clock == :running(0) or (now >= 0 and later >= 0)

  claim clock.read(later) - clock.read(now) == if clock.is_held() { 0 } else { later - now }
}

// However long a breakdown lasts, the clock stands still, and then goes on from where it stopped.
pub proof fn a_breakdown_costs_no_time(
  clock: PairClock,
  broken_at: Int,
  mended_at: Int,
  later: Int,
) {
  require broken_at >= 0, mended_at >= 0, later >= 0

  claim clock.held_at(broken_at).read(later) == clock.read(broken_at)
  claim clock.held_at(broken_at).resumed_at(mended_at).read(later)
    == clock.read(broken_at) + (later - mended_at)
}

test "two breakdowns add up" {
  clock = PairClock.running(0).held_at(100).resumed_at(130).held_at(200).resumed_at(245)
  expect clock.read(300) == 225
  expect clock.time_lost(300) == 75
}

test "a breakdown costs only what it takes from practice" {
  held = PairClock.running(0).held_at(-390)
  expect held.read(-100) == -100 and held.read(100) == 0
  expect held.resumed_at(-100).time_lost(300) == 0 and held.resumed_at(100).time_lost(300) == 100
}
