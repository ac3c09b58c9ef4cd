// The states that a night can be in, and what each allows. All else asks here.
//
// - A night is fresh until something is done to it, and goes by whichever league is saved.
// - It has begun once it has had a step, even one that was undone, or is a rehearsal, or its clock
//   has run. From then on it keeps its league.
// - It's timed once its clock has run, even if that's paused now.
//
// Only New night takes it back.
import ./journal { Journal }
import ./league { OwnLeague }
import ./night { Night }

pub table NightState | is_invented: Bool | has_begun: Bool | has_clock_run: Bool {
  invented_fresh     | true              | false           | false
  invented_begun     | true              | true            | false
  invented_timed     | true              | true            | true
  own_fresh          | false             | false           | false
  own_begun          | false             | true            | false
  own_timed          | false             | true            | true
}

// `saved` is the league that she has saved, which matters only to a fresh night.
pub fn state_of(journal: Journal, saved: OwnLeague? = none) -> NightState {
  claim result.has_clock_run == clock_has_run(journal)
  claim result.has_begun == night_has_begun(journal)
  claim result.is_invented == (journal.league is none and (result.has_begun or saved is none))

  // Start the clock may leave it at just ten to league time, where a pause makes it look new.
  has_clock_run = not journal.clock.is_as_new() or journal.is_for_real

  // A journal takes its copy of her league as the night begins, so one that has a copy has begun.
  if journal.league is not none {
    return if has_clock_run { :own_timed } else { :own_begun }
  }

  if has_clock_run { return :invented_timed }
  if journal.is_rehearsal or not journal.entries.is_empty() { return :invented_begun }
  if saved is none { :invented_fresh } else { :own_fresh }
}

pub fn NightState.may_start_clock(self) -> Bool { not @has_clock_run }

// A rehearsal is the invented league's, so it can keep that league's steps, but not those of hers.
pub fn NightState.may_rehearse(self) -> Bool {
  self is :invented_fresh | :invented_begun | :own_fresh
}

// Her clock has yet to be set by the device's, so Real time counts as Start the clock.
pub fn NightState.awaits_device_time(self) -> Bool { self is :own_fresh | :own_begun }

// Starting her clock gives every earlier step that time, which would wipe out a breakdown's.
pub fn NightState.may_hold(self) -> Bool { not @awaits_device_time() }

// The invented league's clock begins at ten to league time, and has nothing to keep up with.
pub fn NightState.may_fall_behind(self) -> Bool { self == :own_timed }

// Whether New night would change anything that she could see.
pub fn NightState.may_clear(self, night: Night, is_league_waiting: Bool) -> Bool {
  match self {
    :invented_fresh | :own_fresh => false
    :invented_begun => is_league_waiting
      or night.histories.any(history => not history.is_empty())
      or night.substitutes != night.league.substitutes
    :own_begun | :invented_timed | :own_timed => true
  }
}

// These two are the words that claims are made in.
pub spec fn clock_has_run(journal: Journal) -> Bool {
  not journal.clock.is_as_new() or journal.is_for_real
}

pub spec fn night_has_begun(journal: Journal) -> Bool {
  journal.entries.size > 0
    or clock_has_run(journal)
    or journal.is_rehearsal
    or journal.league is not none
}
