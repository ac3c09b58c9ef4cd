// Finds the entries of a saved journal that the rules refuse, so that she can check their pairs.
part of journal

// The pairs with a refused entry whose notice she hasn't dismissed.
pub fn Journal.pairs_to_check(self) -> Set<PairNumber> {
  claim every number: PairNumber {
    result.has(number) == any at in refusals(@league, @entries) {
      @entries[at].number == number and not @dismissed.has(at)
    }
  }

  Set.of(
    refusals(@league, @entries).filter(at => not @dismissed.has(at)).map(at => @entries[at].number)
  )
}

pub fn Journal.dismiss_damage(edit self) {
  claim every number: PairNumber { not @pairs_to_check().has(number) }
  claim identical(self, Journal { ..old self, was_unreadable: false, dismissed: @dismissed })

  @was_unreadable = false
  @dismissed = Set.of(refusals(@league, @entries))
}

// The positions of the entries that a replay passes over.
fn refusals(league: OwnLeague?, entries: [Entry]) -> List<Int> {
  claim every at: Int {
    result.has(at) == (0 <= at < entries.size and is_refused(league, entries, at))
  }

  var night = first_night(league), found = List<Int>()
  for at, entry in entries {
    invariant night == replay.given(league, entries).after(at).night
    invariant every i: Int {
      found.has(i) == (0 <= i < at and is_refused(league, entries, i))
    }

    // So far, this has gone the same way as a replay of just the earlier entries.
    prove every i in 0..at + 1 {
      replay.given(league, entries[..at]).after(i).night
        == replay.given(league, entries).after(i).night
    }

    play(edit night, entry) catch _ { found.push(at) }
  }

  found
}

spec fn is_refused(league: OwnLeague?, entries: [Entry], at: Int) -> Bool {
  not allows_entry(replay(league, entries[..at]), entries[at])
}
