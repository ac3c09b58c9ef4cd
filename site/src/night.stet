// All the pairs, each with its own history to undo. The substitutes are all that they share.
import ./league { League, PairNumber, Substitute, has_none_of, identity, substitutes_differ }
import ./pair { Pair, Spot, Step }
import ./refusal { Refusal }
import ./step_rules { allows, bowls_on, follows, holds_no_other_place, is_drawn }

// A step that has been taken, at a time on the house clock.
pub data Change { step: Step, at: Int, before: Pair, after: Pair }

pub type Night {
  pub readonly league: League,
  // The league's, and then tonight's walk-ins, each as entered last. A place keeps the average
  // that its holder was sent in on.
  pub readonly substitutes: List<Substitute>,
  pub readonly pairs: List<Pair>,
  pub readonly histories: List<List<Change>>,
}
  claim @pairs.size == @league.matches.size and @histories.size == @pairs.size
  // The page sends each step to the number that its pair bears, so that has to be its position.
  claim every number, pair in @pairs { pair.number == number }
  // The sentences are made from the history, so it has to end at the pair as it stands.
  claim every number, pair in @pairs { leads_to(@histories[number], pair) }
  // Each pair is its match in the league, with none but tonight's substitutes, and always was.
  claim every pair in @pairs {
    is_drawn(pair, @league) and has_only_listed_substitutes(pair, @substitutes)
  }
  claim every history in @histories {
    every change in history {
      is_drawn(change.before, @league) and has_only_listed_substitutes(change.before, @substitutes)
    }
  }
  // No walk-in has brought in a name that was here already.
  claim if @league.names_differ() { are_newcomers(@substitutes, @league) }
  // No substitute is ever on two pairs at once.
  claim every substitute: Substitute {
    every i, one in @pairs {
      every j, other in @pairs {
        i == j or not (bowls_on(one, substitute) and bowls_on(other, substitute))
      }
    }
  }

pub fn Night.new(league: League, missing: [Text]) -> Night {
  Night {
    league,
    substitutes: league.substitutes,
    pairs: List.filled_by(league.matches.size, number => Pair(league, number, missing)),
    histories: List.filled(league.matches.size, List<Change>()),
  }
}

// Returns the number of the pair that the substitute is bowling on.
pub fn Night.find(self, substitute: Substitute) -> Int? {
  claim every number, pair in @pairs { (result == number) == bowls_on(pair, substitute) }
  claim if result is some(number) { 0 <= number < @pairs.size }

  @pairs.find_where(pair => pair.has_substitute(substitute))
}

fn Night.is_on_another_pair(self, number: PairNumber, substitute: Substitute) -> Bool {
  claim result == is_elsewhere(self, number, substitute)

  @find(substitute) is some(found) and found != number
}

pub fn Night.apply(edit self, number: PairNumber, step: Step, now: Int) {
  claim succeeds == allows_step(old self, number, step)
  claim if fails { identical(self, old self) }
  claim if succeeds { has_taken(old self, number, step, now, self) }
  claim others_are_untouched(old self, number, self) and @substitutes == old @substitutes
  claim if step is :start | :missed_start and number < @pairs.size {
    succeeds == (old @pairs)[number].can_start()
  }

  // A slip of the finger can always be taken back at once.
  claim if succeeds { allows_undo(self, number) }

  if number >= @pairs.size { fail Refusal.no_such_pair }
  if step is :fill(_, :substitute(substitute)) {
    if not @substitutes.has(substitute) { fail Refusal.no_such_substitute }

    // Unlike the pair, this refuses even their own place. Choosing from the list is for those who
    // are free, and only `walk_in` may change the average of someone who is bowling.
    if @find(substitute) is not none { fail Refusal.substitute_is_busy(substitute) }
  }

  @carry_out(number, step, now)
}

fn Night.carry_out(edit self, number: PairNumber, step: Step, now: Int) {
  proved require number < @pairs.size
  proved require if step is :fill(_, :substitute(substitute)) {
    is_listed(substitute, @substitutes) and not is_elsewhere(self, number, substitute)
  }

  claim succeeds == allows((old @pairs)[number], step)
  claim if fails { identical(self, old self) }
  claim if succeeds {
    has_taken(old self, number, step, now, self) and allows_undo(self, number)
  }

  claim others_are_untouched(old self, number, self) and @substitutes == old @substitutes

  var after = @pairs[number]
  after.apply(step, now)
  @histories[number].push(Change { step, at: now, before: @pairs[number], after })
  @pairs[number] = after
}

// Whether the walk-in has the name of one of the league's own, or of someone in another place.
pub fn Night.is_taken(self, number: PairNumber, spot: Spot, walk_in: Substitute) -> Bool {
  require number < @pairs.size

  claim result == not is_free(self, number, spot, walk_in)

  @league.has_name(walk_in.name)
    or @pairs[number].has_in_other_place(spot, walk_in)
    or @is_on_another_pair(number, walk_in)
}

// Lists a substitute for tonight, in place of any earlier entry of them, and sends them in. An undo
// takes back only the sending in.
pub fn Night.walk_in(edit self, number: PairNumber, spot: Spot, walk_in: Substitute, now: Int) {
  claim succeeds == allows_walk_in(old self, number, spot, walk_in)
  claim if fails { identical(self, old self) }
  claim if succeeds {
    has_taken(old self, number, :fill(spot, :substitute(walk_in)), now, self)
      and has_listed(old @substitutes, walk_in, @substitutes)
      and allows_undo(self, number)
  }

  claim others_are_untouched(old self, number, self)

  if number >= @pairs.size { fail Refusal.no_such_pair }
  if @pairs[number].has_started() { fail Refusal.lineups_closed }
  if @is_taken(number, spot, walk_in) { fail Refusal.name_is_taken(walk_in.name) }
  match @substitutes.find_where(it => it.is_same_person(walk_in)) {
    some(at) => @substitutes[at] = walk_in
    none => @substitutes.push(walk_in)
  }

  @carry_out(number, :fill(spot, :substitute(walk_in)), now)
}

// Takes back a pair's latest step. If that freed a substitute whom another pair has since borrowed,
// it's refused, since the only other choices are to change that pair or to have one person in both.
pub fn Night.undo(edit self, number: PairNumber) {
  claim succeeds == allows_undo(old self, number)
  claim if fails { identical(self, old self) }
  claim if succeeds { has_undone(old self, number, self) }
  claim others_are_untouched(old self, number, self) and @substitutes == old @substitutes

  if number >= @pairs.size { fail Refusal.no_such_pair }
  change = @histories[number].last() else fail Refusal.out_of_turn
  if @who_has_moved_on(change.before, number) is some(substitute) {
    fail Refusal.substitute_is_busy(substitute)
  }

  @pairs[number] = change.before
  _ = @histories[number].pop()
}

// Finds a substitute of `earlier` who is now on a pair other than `number`.
fn Night.who_has_moved_on(self, earlier: Pair, number: PairNumber) -> Substitute? {
  proved require has_only_listed_substitutes(earlier, @substitutes)
  claim (result is none) == every substitute: Substitute {
    not (bowls_on(earlier, substitute) and is_elsewhere(self, number, substitute))
  }

  @substitutes.first_where(
    substitute => earlier.has_substitute(substitute) and @is_on_another_pair(number, substitute)
  )
}

// A step that its pair allows is refused only if it asks for a substitute who isn't one of
// tonight's, or already has a place.
pub spec fn allows_step(night: Night, number: PairNumber, step: Step) -> Bool {
  is_unavailable = step is :fill(_, :substitute(substitute))
    and (not night.substitutes.has(substitute)
      or any pair in night.pairs { bowls_on(pair, substitute) })
  number < night.pairs.size and allows(night.pairs[number], step) and not is_unavailable
}

pub spec fn allows_walk_in(
  night: Night,
  number: PairNumber,
  spot: Spot,
  walk_in: Substitute,
) -> Bool {
  number < night.pairs.size
    and night.pairs[number].stage is not :started(_)
    and is_free(night, number, spot, walk_in)
}

spec fn is_free(night: Night, number: PairNumber, spot: Spot, walk_in: Substitute) -> Bool {
  not night.league.has_name(walk_in.name)
    and holds_no_other_place(night.pairs[number], spot, walk_in)
    and not is_elsewhere(night, number, walk_in)
}

// The walk-in is listed just as entered. Everyone else keeps their entry, and nobody else is added.
pub spec fn has_listed(before: [Substitute], walk_in: Substitute, after: [Substitute]) -> Bool {
  if not is_listed(walk_in, before) { return after == before + [walk_in] }
  after.size == before.size and after.has(walk_in) and every i, earlier in before {
    after[i] == earlier or (after[i] == walk_in and identity(earlier) == identity(walk_in))
  }
}

pub spec fn is_listed(substitute: Substitute, substitutes: [Substitute]) -> Bool {
  any listed in substitutes { identity(listed) == identity(substitute) }
}

// Any step can be undone, unless that would bring back a substitute who is now bowling elsewhere.
pub spec fn allows_undo(night: Night, number: PairNumber) -> Bool {
  if number >= night.pairs.size { return false }
  latest = night.histories[number].last() else return false
  every substitute: Substitute {
    not (bowls_on(latest.before, substitute) and is_elsewhere(night, number, substitute))
  }
}

spec fn is_elsewhere(night: Night, number: PairNumber, substitute: Substitute) -> Bool {
  any other, pair in night.pairs { other != number and bowls_on(pair, substitute) }
}

// The pair has done what the step asks, and its history has gained a true record of that.
pub spec fn has_taken(
  before: Night,
  number: PairNumber,
  step: Step,
  at: Int,
  after: Night,
) -> Bool {
  change = Change { step, at, before: before.pairs[number], after: after.pairs[number] }
  follows(change.before, step, at, change.after)
    and after.histories[number] == before.histories[number] + [change]
}

// The pair is as it was before its latest step, which has left its history.
pub spec fn has_undone(before: Night, number: PairNumber, after: Night) -> Bool {
  history = before.histories[number]
  latest = history.last() else return false
  after.pairs[number] == latest.before and after.histories[number] == history[..history.size - 1]
}

// No two of them share a name, and none has the name of a bowler in one of the matches.
pub spec fn are_newcomers(substitutes: [Substitute], league: League) -> Bool {
  opaque
  substitutes_differ(substitutes) and every drawn in league.matches {
    has_none_of(league.teams[drawn.left], substitutes)
      and has_none_of(league.teams[drawn.right], substitutes)
  }
}

spec fn has_only_listed_substitutes(pair: Pair, substitutes: [Substitute]) -> Bool {
  every substitute: Substitute {
    not bowls_on(pair, substitute) or is_listed(substitute, substitutes)
  }
}

// Each change is this pair's, and ends where the next begins. The last ends at the pair itself.
spec fn leads_to(history: [Change], pair: Pair) -> Bool {
  every i, change in history {
    change.before.number == pair.number
      and change.after == if i + 1 < history.size { history[i + 1].before } else { pair }
  }
}

pub spec fn others_are_untouched(before: Night, number: PairNumber, after: Night) -> Bool {
  after.league == before.league and every other in 0..before.pairs.size {
    other == number
      or (after.pairs[other] == before.pairs[other]
        and after.histories[other] == before.histories[other])
  }
}
