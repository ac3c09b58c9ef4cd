// The page's state. Only the journal and her league are saved, and the night is derived from them.
import storage
import time
import widgets/toasts
import ./house_clock { DeviceTime, Glance, HouseClock, Speed }
import ./guidance
import ./journal { Act, Entry, Journal, read_saved }
import ./league { Bowler, OwnLeague, PairNumber }
import ./night_state { NightState, state_of }
import ./pair { Spot, Step }
import ./playback { replay }
import ./saved_league { SavedLeague, read_league }
import ./schedule

const tick = 200ms

// :unsent outlasts a crash of the browser. Earlier versions of the page saved the night in :local.
live saved_earlier = storage.slot("league-night", Journal {}, from_text: read_saved)

live saved =
  storage.slot("league-night", @saved_earlier.value, from_text: read_saved, area: :unsent)

live league_slot =
  storage.slot("league", SavedLeague { saves: 0 }, from_text: read_league, area: :unsent)

var glance = Glance { clock: HouseClock(), moment: Clock.now() }

// The device's time of day at that glance.
var device_time = device_time_at(Clock.now())

pub live clock = @saved.value.clock
pub live is_rehearsal = @saved.value.is_rehearsal and @state.is_invented
pub live was_unreadable = @saved.value.was_unreadable
pub live pairs_to_check = @saved.value.pairs_to_check()

pub live saved_league = @league_slot.value
pub live has_league_save_failed = @league_slot.has_failed
live own_league = @saved.value.own_league(@saved_league.league)

pub live is_league_waiting =
  @saved_league.league is not none and @saved_league.league != @own_league

pub live state = state_of(@saved.value, saved: @saved_league.league)
pub live may_clear = @state.may_clear(@night, @is_league_waiting)

pub live now = @clock.read(@glance.moment)
pub live time_behind = @saved.value.time_behind(@device_time, @glance.moment)
pub live night = replay(@own_league, @saved.value.entries)
pub live league = @night.league
pub live most_urgent = schedule.most_urgent(@night.pairs, @now)

task keep_time {
  restart on @clock, @state.may_fall_behind()

  // Her clock is watched even while it's paused, since that's when it falls behind.
  while @clock.speed != :paused or @state.may_fall_behind() {
    look_at_the_clock()
    await sleep(tick)
  }
}

// This saves only if the device's clock has been put back, since a save could cross another tab's.
fn look_at_the_clock() {
  (last_glance, moment) = (@glance, Clock.now())
  if @saved.value.clock_at(moment, last_glance) != @clock {
    @saved.change(it => it.clock = it.clock_at(moment, last_glance))
  }

  @glance = Glance { clock: @clock, moment }
  @device_time = device_time_at(moment)
}

fn device_time_at(moment: Moment) -> DeviceTime {
  time.time_of_day(moment + 1m * Window.utc_offset_minutes()).ms_since_midnight()
}

// Returns false if she has to be asked first. The newest save decides, even if this tab missed it.
pub fn set_speed(speed: Speed, has_said_yes: Bool = false) -> ignorable Bool {
  look_at_the_clock()
  changed_at = @glance.moment
  newest = newest_league().league
  @saved.change(it => {
    if speed != :paused { it.settle_league(newest) }
    it.set_speed(speed, changed_at, has_said_yes)
  })
}

fn newest_league() -> SavedLeague {
  @league_slot.read_again()
  @saved_league
}

// Returns false, and tells her why, if it's too far from league time.
pub fn start_clock() -> Bool {
  (newest, moment) = (newest_league().league, Clock.now())
  time_of_day = device_time_at(moment)
  if not @saved.change(it => it.make_real(newest, time_of_day, moment)) {
    return refuse(guidance.when_to_start(@league))
  }

  set_speed(:real)
  true
}

pub fn put_clock_right() {
  if not is_up_to_date() { return }
  look_at_the_clock()
  (time_of_day, moment) = (@device_time, @glance.moment)
  @saved.change(it => it.put_clock_right(time_of_day, moment))
}

pub fn newest_state() -> NightState {
  catch_up()
  @state
}

// Returns false if this tab had fallen behind, since another may have begun the night for real.
pub fn rehearse() -> Bool {
  if not is_up_to_date() { return false }
  @saved.change(it => it.is_rehearsal = true)
  set_speed(:fast)
  true
}

pub fn clear() { @saved.set(Journal {}) }

// Returns false if another tab has saved the league since it was as `seen`.
pub fn save_league(edited: OwnLeague, seen: SavedLeague) -> Bool {
  @league_slot.change(it => it.save(edited, seen))
}

pub fn dismiss_damage() {
  has_seen_league_notice = @saved_league.was_unreadable
  if not is_up_to_date() { return }
  @saved.change(it => it.dismiss_damage())
  if has_seen_league_notice { @league_slot.change(it => it.was_unreadable = false) }
}

pub fn lanes(number: Int) -> Text { @night.pairs[number].lanes.label() }

// All that has been done on a pair. It leaves out the times, which Start the clock may change.
pub fn acts_on(number: PairNumber) -> List<Act> {
  @saved.value.entries.filter(entry => entry.number == number).map(entry => entry.act)
}

// These three return false, and tell her why, if nothing was recorded.
pub fn take_step(number: PairNumber, step: Step) -> ignorable Bool { record(number, :step(step)) }

pub fn undo(number: PairNumber) -> ignorable Bool { record(number, :undo) }

pub fn walk_in(number: PairNumber, spot: Spot, bowler: Bowler) -> Bool {
  record(number, :walk_in(spot, bowler))
}

fn record(number: PairNumber, act: Act) -> Bool {
  if not is_up_to_date() { return false }
  look_at_the_clock()
  entry = Entry { number, at: @now, act }
  shown = @own_league
  @saved.change(it => {
    it.settle_league(shown)
    it.record(entry)
  }) catch refusal {
    return refuse(guidance.explain(refusal, @night))
  }

  true
}

// She went by what's on the screen, and a tab that was frozen may have missed another's saves.
// If so, this catches it up, and tells her.
fn is_up_to_date() -> Bool {
  shown = (@saved.value, @own_league)
  catch_up()
  if (@saved.value, @own_league) == shown { return true }
  refuse("Another tab has changed the night. Look again, and repeat that if need be.")
}

pub fn catch_up() {
  @saved.read_again()
  @league_slot.read_again()
}

fn refuse(reason: Str) -> Bool {
  toasts.show(reason, duration: 10s)
  false
}
