// Turns what she does on a pair into an entry in the journal.
part of desk

// All that has been done on a pair. It leaves out the times, which Start the clock may change.
pub fn acts_on(number: PairNumber) -> List<Act> {
  @saved.value.entries.filter(entry => entry.number == number).map(entry => entry.act)
}

// These three return false, and tell her why, if nothing was recorded.
pub fn take_step(number: PairNumber, step: Step) -> ignorable Bool { record(number, :step(step)) }

pub fn undo(number: PairNumber) -> ignorable Bool { record(number, :undo) }

pub fn walk_in(number: PairNumber, spot: Spot, bowler: Bowler) -> Bool {
  record(number, :walk_in(spot, bowler))
}

fn record(number: PairNumber, act: Act) -> Bool {
  if not is_up_to_date() { return false }
  mend_and_read_clock()
  entry = Entry { number, at: @now, act }
  shown = @own_league
  @saved.change(it => {
    it.settle_league(shown)
    it.record(entry)
  }) catch refusal {
    return refuse(guidance.explain(refusal, @night))
  }

  true
}
