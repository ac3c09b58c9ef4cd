// What's saved in the browser. It holds the steps and not their results, so that a night which is
// read back has been through the same rules as one that was never closed.
import json { Json }
import ./house_clock {
  DeviceTime, Glance, HouseClock, Seconds, Speed, earliest_start, is_near, was_set_by,
}
import ./invented { invented_league, not_signed_in }
import ./league { Bowler, OwnLeague, PairNumber }
import ./night {
  Night, allows_step, allows_undo, allows_walk_in, has_listed, has_taken, has_undone,
  others_are_untouched,
}
import ./night_state { clock_has_run, night_has_begun, state_of }
import ./pair { Spot, Step }
import ./pair_clock { PairClock }
import ./refusal { Refusal }

// An undo is an entry of its own. If it struck out the step that freed a substitute, another pair's
// later use of that substitute would be refused when the journal was replayed.
pub type Act = step(Step) | undo | walk_in(Spot, Bowler)
pub Act is Json

pub data Entry { number: PairNumber, at: Seconds, act: Act }
pub Entry is Json

pub data Journal {
  // Her league, as it was when this night began. A night that began without one is the invented
  // league's.
  league: OwnLeague? = none,
  clock: HouseClock = HouseClock(),
  entries: List<Entry> = [],
  is_rehearsal: Bool = false,
  // She began this night by Start the clock, or has put its clock right. One that has only had a
  // speed's own button is neither kind.
  is_for_real: Bool = false,
  // This night took the place of one that couldn't be read, and she hasn't dismissed that news.
  was_unreadable: Bool = false,
  // The positions of the refused entries whose notice she has dismissed.
  dismissed: Set<Int> = Set(),
}

pub Journal is Json

// Saved text that can't be read gives a fresh night, which says so.
pub fn read_saved(text: Str) -> Journal? {
  if json.try_decode<Journal>(text) is some(journal) and journal.is_in_range() { return journal }
  Journal { was_unreadable: true }
}

// It names only its own pairs, and has no time before ten to league time unless the league is hers.
fn Journal.is_in_range(self) -> Bool {
  pair_count = (@league else invented_league).matches.size
  earliest = if @league is none { 0 } else { earliest_start }
  @clock.read(Moment.epoch()) >= earliest
    and @entries.all(entry => entry.number < pair_count and entry.at >= earliest)
}

// Tonight's league, given the one that's saved, or none if it's the invented one.
pub fn Journal.own_league(self, saved: OwnLeague?) -> OwnLeague? {
  // A night keeps its league once it has had a step or its clock has run.
  claim result == if night_has_begun(self) { @league } else { saved }

  if state_of(self).has_begun { @league } else { saved }
}

// This comes before anything that would begin the night.
pub fn Journal.settle_league(edit self, saved: OwnLeague?) {
  claim identical(self, Journal { ..old self, league: (old self).own_league(saved) })

  if not state_of(self).has_begun { @league = saved }
}

// The page shows the replay of its journal, so the claims compare the replays before and after.
pub fn Journal.record(edit self, entry: Entry) {
  spec before = replay(old @league, old @entries)
  spec may_hold = entry.at >= 0 and (old @league is none or clock_has_run(old self))
  claim succeeds == (allows_entry(before, entry) and (entry.act != :step(:hold) or may_hold))
  claim if fails { identical(self, old self) }
  claim if succeeds { has_played(before, entry, replay(@league, @entries)) }
  claim others_are_untouched(before, entry.number, replay(@league, @entries))

  // Nothing that was saved is lost, and the house clock, which all pairs go by, is left alone.
  claim if succeeds { @entries == old @entries + [entry] }
  claim identical(self, Journal { ..old self, entries: @entries })

  // The claims above say nothing of a call that panics. Only a clock's overflow is left.
  claim never panics except [PairClock.read, PairClock.time_lost]

  // A replay doesn't ask these, since earlier versions saved breakdowns from before the start.
  if entry.act == :step(:hold) {
    if not state_of(self).may_hold() { fail Refusal.clock_has_not_run }
    if entry.at < 0 { fail Refusal.too_early_to_hold }
  }

  var night = replay(@league, @entries)
  play(edit night, entry)
  @entries.push(entry)
  proof replay_keeps_the_rules(@league, @entries, @entries.size - 1)
}

// Returns false if she has to be asked first.
pub fn Journal.set_speed(edit self, speed: Speed, moment: Moment, has_said_yes: Bool) -> Bool {
  spec speeds_up = old @clock.speed is :paused | :real and speed is :fast | :fastest
  claim result == (has_said_yes or not (old @is_for_real and speeds_up))
  claim if result { @clock.speed == speed } else { identical(self, old self) }
  claim @clock.read(moment) == (old @clock).read(moment)
  claim identical(self, Journal { ..old self, clock: @clock })

  needs_yes = @is_for_real and speed.is_fast() and not @clock.speed.is_fast()
  if needs_yes and not has_said_yes { return false }
  @clock.set_speed(speed, moment)
  true
}

// Marks the night as a real one, unless its clock has run. On her league that also sets the clock
// by the device's, and returns false if that's too far from league time. The invented league's
// clock needs no setting, and stands still until it's given a speed.
pub fn Journal.make_real(
  edit self,
  saved: OwnLeague?,
  device_time: DeviceTime,
  moment: Moment,
) -> Bool {
  spec tonight = (old self).own_league(saved)
  spec is_first = not clock_has_run(old self)
  claim result != (is_first and tonight is some(own) and not is_near(own, device_time))
  claim if is_first and result {
    @is_for_real and @league == tonight
  } else {
    identical(self, old self)
  }

  // The invented league's clock and steps are left alone.
  claim if tonight is none {
    identical(self, Journal { ..old self, is_for_real: @is_for_real })
  }

  // Hers takes the device's time, and each earlier step counts as taken then.
  claim if is_first and result and tonight is some(own) {
    start = device_time / 1000 - 60 * (own.time - 10)
    @clock.read(moment) == start
      and @clock.speed == :real
      and @entries.size == old @entries.size
      and every i, was in old @entries {
        @entries[i].at == start and @entries[i].number == was.number and @entries[i].act == was.act
      }
  }

  if not state_of(self).may_start_clock() { return true }
  if @own_league(saved) is some(league) {
    @clock = HouseClock.by_device(league, device_time, moment) else return false
    @league = league
    start = @clock.read(moment)
    @entries = @entries.map(entry => Entry { ..entry, at: start })
  }

  @is_for_real = true
  true
}

pub fn Journal.time_behind(self, device_time: DeviceTime, moment: Moment) -> Size? {
  if not state_of(self).may_fall_behind() { return none }
  @clock.time_behind(try @league, device_time, moment)
}

// Sets a clock that's behind to the device's time, and leaves any other alone.
pub fn Journal.put_clock_right(edit self, device_time: DeviceTime, moment: Moment) {
  claim if (old self).time_behind(device_time, moment) is none {
    identical(self, old self)
  } else {
    @league is some(own)
      and 60 * (own.time - 10) + @clock.read(moment) == device_time / 1000
      and @clock.speed == :real
      and @is_for_real
  }

  // The clock is never put back, and every step keeps its time.
  claim @clock.read(moment) >= (old @clock).read(moment)
  claim identical(self, Journal { ..old self, clock: @clock, is_for_real: @is_for_real })

  // A held pair loses none of its practice or grace.
  claim every pair: PairClock {
    if pair is :held(_) and (old @clock).read(moment) >= 0 {
      pair.read(@clock.read(moment)) == pair.read((old @clock).read(moment))
    }
  }

  if @time_behind(device_time, moment) is none { return }
  league = @league else panic("only her league's clock can be behind")
  @clock = HouseClock.by_device(league, device_time, moment) else panic("it's near league time")
  @is_for_real = true
}

// Returns the clock to go by. It's the saved one, unless the device's has been put back.
pub fn Journal.clock_at(self, moment: Moment, last_glance: Glance) -> HouseClock {
  spec time = result.read(moment)
  spec time_seen = if last_glance.clock == @clock {
    @clock.read(last_glance.moment)
  } else {
    earliest_start
  }

  // It keeps going, and is never behind a step that was saved or a time that was seen on it.
  claim result.speed == @clock.speed and was_set_by(result, moment)
  claim time >= @clock.read(moment) and time >= time_seen
  claim every entry in @entries { time >= entry.at }

  // It doesn't cost any team its grace by jumping further than that.
  claim time == @clock.read(moment)
    or time == time_seen
    or any entry in @entries { time == entry.at }

  var reached: Seconds = @entries.map(entry => entry.at).max() else earliest_start

  // If another tab has set the clock since, perhaps for a new night, that glance says nothing.
  if last_glance.clock == @clock { reached = max(reached, @clock.read(last_glance.moment)) }
  @clock.going_on_from(reached, moment)
}

fn first_night(league: OwnLeague?) -> Night {
  if league is some(own) { Night(own, []) } else { Night(invented_league, not_signed_in) }
}

pub fn replay(league: OwnLeague?, entries: [Entry]) -> Night {
  claim if entries.is_empty() { result == first_night(league) }
  claim result.league == (league else invented_league)
  claim never panics except [PairClock.read, PairClock.time_lost]

  var night = first_night(league)
  for entry in entries {
    // An entry is refused here only if it was saved by hand, or under other house rules.
    play(edit night, entry) catch _ { continue }
  }

  night
}

// The pairs with a refused entry whose notice she hasn't dismissed.
pub fn Journal.pairs_to_check(self) -> Set<PairNumber> {
  claim every number: PairNumber {
    result.has(number) == any at in refusals(@league, @entries) {
      @entries[at].number == number and not @dismissed.has(at)
    }
  }

  Set.of(
    refusals(@league, @entries).filter(at => not @dismissed.has(at)).map(at => @entries[at].number)
  )
}

pub fn Journal.dismiss_damage(edit self) {
  claim every number: PairNumber { not @pairs_to_check().has(number) }
  claim identical(self, Journal { ..old self, was_unreadable: false, dismissed: @dismissed })

  @was_unreadable = false
  @dismissed = Set.of(refusals(@league, @entries))
}

// The positions of the entries that a replay passes over.
fn refusals(league: OwnLeague?, entries: [Entry]) -> List<Int> {
  claim every at: Int {
    result.has(at) == (0 <= at < entries.size and is_refused(league, entries, at))
  }

  var night = first_night(league), found = List<Int>()
  for at, entry in entries {
    invariant night == replay.given(league, entries).after(at).night
    invariant every i: Int {
      found.has(i) == (0 <= i < at and is_refused(league, entries, i))
    }

    // So far, this has gone the same way as a replay of just the earlier entries.
    prove every i in 0..at + 1 {
      replay.given(league, entries[..at]).after(i).night
        == replay.given(league, entries).after(i).night
    }

    play(edit night, entry) catch _ { found.push(at) }
  }

  found
}

spec fn is_refused(league: OwnLeague?, entries: [Entry], at: Int) -> Bool {
  not allows_entry(replay(league, entries[..at]), entries[at])
}

fn play(edit night: Night, entry: Entry) {
  claim succeeds == allows_entry(old night, entry)
  claim if succeeds { has_played(old night, entry, night) } else { identical(night, old night) }

  match entry.act {
    :step(step) => night.apply(entry.number, step, entry.at)
    :undo => night.undo(entry.number)
    :walk_in(spot, bowler) => night.walk_in(entry.number, spot, bowler, entry.at)
  }
}

spec fn allows_entry(night: Night, entry: Entry) -> Bool {
  opaque
  match entry.act {
    :step(step) => allows_step(night, entry.number, step)
    :undo => allows_undo(night, entry.number)
    :walk_in(spot, bowler) => allows_walk_in(night, entry.number, spot, bowler)
  }
}

spec fn has_played(before: Night, entry: Entry, after: Night) -> Bool {
  opaque
  keeps_substitutes(before, entry.act, after)
    and others_are_untouched(before, entry.number, after)
    and match entry.act {
      :step(step) => has_taken(before, entry.number, step, entry.at, after)
      :undo => has_undone(before, entry.number, after)
      :walk_in(spot, bowler) =>
        has_taken(before, entry.number, :fill(spot, :substitute(:other(bowler))), entry.at, after)
    }
}

// Only a walk-in changes the list of substitutes, and nothing takes anyone off it, not even an
// undo.
spec fn keeps_substitutes(before: Night, act: Act, after: Night) -> Bool {
  if act is :walk_in(_, bowler) {
    has_listed(before.substitutes, :other(bowler), after.substitutes)
  } else {
    after.substitutes == before.substitutes
  }
}

// Whatever a journal holds, even if it was written by hand, each entry is played by the rules or
// else changes nothing.
pub proof fn replay_keeps_the_rules(league: OwnLeague?, entries: [Entry], at: Int) {
  require 0 <= at < entries.size

  spec before = replay(league, entries[..at])
  spec after = replay(league, entries[..at + 1])
  claim if allows_entry(before, entries[at]) {
    has_played(before, entries[at], after)
  } else {
    after == before
  }

  // The two replays go the same way until the shorter one ends.
  prove every i in 0..at + 1 {
    replay.given(league, entries[..at]).after(i).night
      == replay.given(league, entries[..at + 1]).after(i).night
  }

  prove before == replay.given(league, entries[..at + 1]).after(at).night
  prove after == replay.given(league, entries[..at + 1]).after(at + 1).night
  prove if allows_entry(before, entries[at]) { entries[at].number < after.histories.size }
}
