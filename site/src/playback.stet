// Works out the night from a journal's entries, and proves that each is played by the rules.
import ./invented { invented_league, not_signed_in }
import ./journal { Act, Entry }
import ./league { Bowler, OwnLeague, Substitute }
import ./night {
  Night, allows_step, allows_undo, allows_walk_in, has_listed, has_taken, has_undone,
  others_are_untouched,
}
import ./pair_clock { PairClock }

pub fn first_night(league: OwnLeague?) -> Night {
  if league is some(own) { Night(own, []) } else { Night(invented_league, not_signed_in) }
}

pub fn replay(league: OwnLeague?, entries: [Entry]) -> Night {
  claim if entries.is_empty() { result == first_night(league) }
  claim result.league == (league else invented_league)
  claim never panics except [PairClock.read, PairClock.time_lost]

  var night = first_night(league)
  for entry in entries {
    // An entry is refused here only if it was saved by hand, or under other house rules.
    play(edit night, entry) catch _ { continue }
  }

  night
}

pub fn play(edit night: Night, entry: Entry) {
  claim succeeds == allows_entry(old night, entry)
  claim if succeeds { has_played(old night, entry, night) } else { identical(night, old night) }

  match entry.act {
    :step(step) => night.apply(entry.number, step, entry.at)
    :undo => night.undo(entry.number)
    :walk_in(spot, bowler) => night.walk_in(entry.number, spot, Substitute.from(bowler), entry.at)
  }
}

pub spec fn allows_entry(night: Night, entry: Entry) -> Bool {
  opaque
  match entry.act {
    :step(step) => allows_step(night, entry.number, step)
    :undo => allows_undo(night, entry.number)
    :walk_in(spot, bowler) => allows_walk_in(night, entry.number, spot, as_entered(bowler))
  }
}

pub spec fn has_played(before: Night, entry: Entry, after: Night) -> Bool {
  opaque
  keeps_substitutes(before, entry.act, after)
    and others_are_untouched(before, entry.number, after)
    and match entry.act {
      :step(step) => has_taken(before, entry.number, step, entry.at, after)
      :undo => has_undone(before, entry.number, after)
      :walk_in(spot, bowler) => has_taken(
        before,
        entry.number,
        :fill(spot, :substitute(as_entered(bowler))),
        entry.at,
        after,
      )
    }
}

spec fn as_entered(walk_in: Bowler) -> Substitute {
  Substitute { name: walk_in.name, average: walk_in.average }
}

// Only a walk-in changes the list of substitutes, and nothing takes anyone off it, not even an
// undo.
spec fn keeps_substitutes(before: Night, act: Act, after: Night) -> Bool {
  if act is :walk_in(_, bowler) {
    has_listed(before.substitutes, as_entered(bowler), after.substitutes)
  } else {
    after.substitutes == before.substitutes
  }
}

// Whatever a journal holds, even if it was written by hand, each entry is played by the rules or
// else changes nothing.
pub proof fn replay_keeps_the_rules(league: OwnLeague?, entries: [Entry], at: Int) {
  require 0 <= at < entries.size

  spec before = replay(league, entries[..at])
  spec after = replay(league, entries[..at + 1])
  claim if allows_entry(before, entries[at]) {
    has_played(before, entries[at], after)
  } else {
    after == before
  }

  // The two replays go the same way until the shorter one ends.
  prove every i in 0..at + 1 {
    replay.given(league, entries[..at]).after(i).night
      == replay.given(league, entries[..at + 1]).after(i).night
  }

  prove before == replay.given(league, entries[..at + 1]).after(at).night
  prove after == replay.given(league, entries[..at + 1]).after(at + 1).night
  prove if allows_entry(before, entries[at]) { entries[at].number < after.histories.size }
}
