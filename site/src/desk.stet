// The page's state. The journal is the only part that's saved, and the night is derived from it.
import storage
import widgets/toasts
import ./house_clock { Glance, HouseClock, Speed }
import ./guidance
import ./journal { Act, Entry, Journal, read_saved }
import ./league { Bowler, PairNumber }
import ./pair { Spot, Step }
import ./schedule

const tick = 200ms

// :unsent outlasts a crash of the browser. Earlier versions of the page saved the night in :local.
live saved_earlier = storage.slot("league-night", Journal {}, from_text: read_saved)

live saved =
  storage.slot("league-night", @saved_earlier.value, from_text: read_saved, area: :unsent)

var glance = Glance { clock: HouseClock(), at: Clock.now() }

// The pair whose panel is open.
pub var opened: PairNumber? = none

// The bowler who has just come in, while she settles what happens.
pub var latecomer: (PairNumber, Spot)? = none

pub live clock = @saved.value.clock
pub live is_rehearsal = @saved.value.is_rehearsal
pub live was_unreadable = @saved.value.was_unreadable
pub live pairs_to_check = @saved.value.pairs_to_check()

pub live has_begun = @clock.has_begun() or @saved.value.is_for_real
pub live is_untouched = not @has_begun and @night.histories.all(history => history.is_empty()) and @night.substitutes == @league.substitutes

pub live now = @clock.read(@glance.at)
pub live night = journal.replay(@saved.value.entries)
pub live league = @night.league
pub live most_urgent = schedule.most_urgent(@night.pairs, @now)

task keep_time {
  restart on @clock

  while @clock.speed != :paused {
    look_at_the_clock()
    await sleep(tick)
  }
}

// This saves only if the device's clock has been put back, since a save could cross another tab's.
fn look_at_the_clock() {
  (last_glance, at) = (@glance, Clock.now())
  if @saved.value.clock_at(at, last_glance) != @clock {
    @saved.change(it => it.clock = it.clock_at(at, last_glance))
  }

  @glance = Glance { clock: @clock, at }
}

// Returns false if she has to be asked first. The newest save decides, even if this tab missed it.
pub fn set_speed(speed: Speed, has_said_yes: Bool = false) -> ignorable Bool {
  look_at_the_clock()
  changed_at = @glance.at
  @saved.change(it => it.set_speed(speed, changed_at, has_said_yes))
}

fn begin(speed: Speed) {
  set_speed(speed)
  if @most_urgent is some(number) { open_pair(number) }
}

pub fn start_clock() {
  @saved.change(it => if not it.clock.has_begun() { it.is_for_real = true })
  begin(:real)
}

pub fn rehearse() {
  // Another tab may have begun the night for real.
  if not is_up_to_date() { return }
  @saved.change(it => it.is_rehearsal = true)
  begin(:fast)
}

pub fn clear() {
  @saved.set(Journal {})
  @opened = none
}

pub fn dismiss_damage() {
  if is_up_to_date() { @saved.change(it => it.dismiss_damage()) }
}

pub fn open_pair(number: PairNumber) {
  @opened = number
  Window.focus("panel-title")
}

pub fn close_pair() {
  number = @opened else return
  @opened = none
  Window.focus("line-{number}")
}

pub fn greet(number: PairNumber, spot: Spot) { @latecomer = (number, spot) }

pub fn finish_greeting() { @latecomer = none }

pub fn lanes(number: Int) -> Text { @night.pairs[number].lanes.label() }

pub fn entries_for(number: PairNumber) -> List<Entry> {
  @saved.value.entries.filter(entry => entry.number == number)
}

// These three return false, and tell her why, if nothing was recorded.
pub fn take_step(number: PairNumber, step: Step) -> ignorable Bool { record(number, :step(step)) }

pub fn undo(number: PairNumber) -> ignorable Bool { record(number, :undo) }

pub fn walk_in(number: PairNumber, spot: Spot, bowler: Bowler) -> Bool {
  record(number, :walk_in(spot, bowler))
}

fn record(number: PairNumber, act: Act) -> Bool {
  if not is_up_to_date() { return false }
  look_at_the_clock()
  entry = Entry { number, at: @now, act }
  @saved.change(it => it.record(entry)) catch refusal {
    return refuse(guidance.explain(refusal, @night))
  }

  true
}

// She went by what's on the screen, and a tab that was frozen may have missed another's saves.
// If so, this catches it up, and tells her.
fn is_up_to_date() -> Bool {
  shown = @saved.value
  @saved.read_again()
  if @saved.value == shown { return true }
  refuse("Another tab has changed the night. Look again, and repeat that if need be.")
}

fn refuse(reason: Str) -> Bool {
  toasts.show(reason, duration: 10s)
  false
}
