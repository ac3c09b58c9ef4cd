// What's saved in the browser. It holds the steps and not their results, so that a night which is
// read back has been through the same rules as one that was never closed.
import json { Json }
import ./house_clock {
  DeviceTime, Glance, HouseClock, Seconds, Speed, earliest_start, is_near, was_set_by,
}
import ./invented { invented_league }
import ./league { Bowler, OwnLeague, PairNumber }
import ./night { others_are_untouched }
import ./night_state { clock_has_run, night_has_begun, state_of }
import ./pair { Spot, Step }
import ./pair_clock { PairClock }
import ./playback { allows_entry, first_night, has_played, play, replay, replay_keeps_the_rules }
import ./refusal { Refusal }

part journal/clock_controls, journal/damage

// An undo is an entry of its own. If it struck out the step that freed a substitute, another pair's
// later use of that substitute would be refused when the journal was replayed.
pub type Act = step(Step) | undo | walk_in(Spot, Bowler)
pub Act is Json

pub data Entry { number: PairNumber, at: Seconds, act: Act }
pub Entry is Json

pub data Journal {
  // Her league, as it was when this night began. A night that began without one is the invented
  // league's.
  league: OwnLeague? = none,
  clock: HouseClock = HouseClock(),
  entries: List<Entry> = [],
  is_rehearsal: Bool = false,
  // She began this night by Start the clock, or has put its clock right. One that has only had a
  // speed's own button is neither kind.
  is_for_real: Bool = false,
  // This night took the place of one that couldn't be read, and she hasn't dismissed that news.
  was_unreadable: Bool = false,
  // The positions of the refused entries whose notice she has dismissed.
  dismissed: Set<Int> = Set(),
}

pub Journal is Json

// Saved text that can't be read gives a fresh night, which says so.
pub fn read_saved(text: Str) -> Journal? {
  if json.try_decode<Journal>(text) is some(journal) and journal.is_in_range() { return journal }
  Journal { was_unreadable: true }
}

// It names only its own pairs, and has no time before ten to league time unless the league is hers.
fn Journal.is_in_range(self) -> Bool {
  pair_count = (@league else invented_league).matches.size
  earliest = if @league is none { 0 } else { earliest_start }
  @clock.read(Moment.epoch()) >= earliest
    and @entries.all(entry => entry.number < pair_count and entry.at >= earliest)
}

// Tonight's league, given the one that's saved, or none if it's the invented one.
pub fn Journal.own_league(self, saved: OwnLeague?) -> OwnLeague? {
  // A night keeps its league once it has had a step or its clock has run.
  claim result == if night_has_begun(self) { @league } else { saved }

  if state_of(self).has_begun { @league } else { saved }
}

// This comes before anything that would begin the night.
pub fn Journal.settle_league(edit self, saved: OwnLeague?) {
  claim identical(self, Journal { ..old self, league: (old self).own_league(saved) })

  if not state_of(self).has_begun { @league = saved }
}

// The page shows the replay of its journal, so the claims compare the replays before and after.
pub fn Journal.record(edit self, entry: Entry) {
  spec before = replay(old @league, old @entries)
  spec may_hold = entry.at >= 0 and (old @league is none or clock_has_run(old self))
  claim succeeds == (allows_entry(before, entry) and (entry.act != :step(:hold) or may_hold))
  claim if fails { identical(self, old self) }
  claim if succeeds { has_played(before, entry, replay(@league, @entries)) }
  claim others_are_untouched(before, entry.number, replay(@league, @entries))

  // Nothing that was saved is lost, and the house clock, which all pairs go by, is left alone.
  claim if succeeds { @entries == old @entries + [entry] }
  claim identical(self, Journal { ..old self, entries: @entries })

  // The claims above say nothing of a call that panics. Only a clock's overflow is left.
  claim never panics except [PairClock.read, PairClock.time_lost]

  // A replay doesn't ask these, since earlier versions saved breakdowns from before the start.
  if entry.act == :step(:hold) {
    if not state_of(self).may_hold() { fail Refusal.clock_has_not_run }
    if entry.at < 0 { fail Refusal.too_early_to_hold }
  }

  var night = replay(@league, @entries)
  play(edit night, entry)
  @entries.push(entry)
  proof replay_keeps_the_rules(@league, @entries, @entries.size - 1)
}
