// Which pair and which bowler she has in hand. Each tab has its own, and neither is saved.
import ./desk
import ./league { PairNumber }
import ./pair { Spot }

// The pair whose panel is open.
pub var opened: PairNumber? = none

// The bowler who has just come in, while she settles what happens.
pub var latecomer: (PairNumber, Spot)? = none

// Another tab can change tonight's league while this one has a pair or a bowler in hand.
task follow_the_league {
  restart on desk.league, desk.state.is_invented

  @latecomer = none
  if @opened is some(number) and number >= desk.night.pairs.size { @opened = none }
}

pub fn open_pair(number: PairNumber) {
  @opened = number
  Window.focus("panel-title")
}

pub fn open_most_urgent() {
  if desk.most_urgent is some(number) { open_pair(number) }
}

// Unlike `close_pair`, this leaves the focus where it is.
pub fn forget_pair() { @opened = none }

pub fn close_pair() {
  number = @opened else return
  @opened = none
  Window.focus("line-{number}")
}

pub fn greet(number: PairNumber, spot: Spot) { @latecomer = (number, spot) }

pub fn finish_greeting() { @latecomer = none }
