// All the pairs, each with its own history to undo. The substitutes are all that they share.
import ./league { PairNumber, Substitute, pair_count }
import ./pair { Pair, Refusal, Step }

// A step that has been taken, at a time on the house clock.
pub data Change { step: Step, at: Int, before: Pair, after: Pair }

pub type Night { pub readonly pairs: List<Pair>, pub readonly histories: List<List<Change>> }
  claim @pairs.size == pair_count and @histories.size == pair_count
  // No substitute is ever on two pairs at once.
  claim every substitute: Substitute {
    every i, one in @pairs {
      every j, other in @pairs {
        i == j or not (one.has_substitute(substitute) and other.has_substitute(substitute))
      }
    }
  }

pub fn Night.new(missing: [Text]) -> Night {
  Night {
    pairs: List.filled_by(pair_count, number => Pair(number, missing)),
    histories: List.filled(pair_count, List<Change>()),
  }
}

// Returns the number of the pair that the substitute is bowling on.
pub fn Night.find(self, substitute: Substitute) -> Int? {
  @pairs.find_where(pair => pair.has_substitute(substitute))
}

pub fn Night.apply(edit self, number: PairNumber, step: Step, now: Int) {
  claim if fails { identical(self, old self) }
  claim others_are_untouched(self, old self, number)
  spec before = (old @pairs)[number]
  spec history = (old @histories)[number]
  claim if succeeds {
    @histories[number] == history + [Change { step, at: now, before, after: @pairs[number] }]
  }

  claim if step is :start { succeeds == (old @pairs)[number].can_start() }

  if step is :fill(_, :substitute(substitute)) and @find(substitute) is not none {
    fail Refusal.substitute_is_busy(substitute)
  }

  var after = @pairs[number]
  after.apply(step, now)
  @histories[number].push(Change { step, at: now, before: @pairs[number], after })
  @pairs[number] = after
}

// Takes back a pair's latest step. If that freed a substitute whom another pair has since borrowed,
// it's refused, since the only other choices are to change that pair or to have one person in both.
pub fn Night.undo(edit self, number: PairNumber) {
  claim if fails { identical(self, old self) }
  claim others_are_untouched(self, old self, number)
  spec history = (old @histories)[number]
  claim if succeeds { @pairs[number] == history.last()?.before }
  claim if succeeds { @histories[number] == history[..history.size - 1] }

  change = @histories[number].last() else fail Refusal.out_of_turn
  if @borrowed_from(change.before, number) is some(substitute) {
    fail Refusal.substitute_is_busy(substitute)
  }

  @pairs[number] = change.before
  _ = @histories[number].pop()
}

// Finds a substitute of `earlier` who is now on a pair other than `number`.
fn Night.borrowed_from(self, earlier: Pair, number: PairNumber) -> Substitute? {
  Substitute.all.first_where(
    substitute => earlier.has_substitute(substitute) and (@find(substitute) else number) != number
  )
}

spec fn others_are_untouched(now: Night, was: Night, number: PairNumber) -> Bool {
  every other in 0..pair_count {
    other == number
      or (now.pairs[other] == was.pairs[other] and now.histories[other] == was.histories[other])
  }
}
