// The clock on the wall, which can be paused, or run fast for a rehearsal. It keeps when it was
// last set and doesn't count ticks, so it stays right while the screen is asleep or the page is
// closed.
//
// Throughout the program, `moment` is a Moment on the device, and `now` is a time on this clock.
import json { Json }
import ./house_rules { lead_in_seconds }
import ./league { League }

// The clock stops three and a half hours after league time.
pub const closing_time = lead_in_seconds + 210 * 60

// She may start the clock this long before or after league time.
const start_window = 60 * 60
pub const earliest_start = lead_in_seconds - start_window
pub const latest_start = lead_in_seconds + start_window

// A time on the house clock, in seconds since ten to league time.
pub type Seconds = Int where earliest_start <= it <= closing_time

type Milliseconds = Int where earliest_start * 1000 <= it <= closing_time * 1000

// The device's time of day, in milliseconds since midnight.
pub type DeviceTime = Int where 0 <= it < 24 * 60 * 60 * 1000

pub table Speed | rate: u8 | label: Str {
  paused        | 0        | "Pause"
  real          | 1        | "Real time"
  fast          | 10       | "10×"
  fastest       | 60       | "60×"
}

pub Speed is Json

pub fn Speed.is_fast(self) -> Bool { @rate > 1 }

pub type HouseClock {
  pub readonly speed: Speed = :paused,
  set_at: Moment = Moment.epoch(),
  set_to: Milliseconds = 0,
}

pub HouseClock is Json

// A look at the clock, at a moment on the device.
pub data Glance { clock: HouseClock, moment: Moment }

pub fn HouseClock.new() -> HouseClock { HouseClock {} }

// A clock that keeps the device's time of day, or none if that's too far from league time.
pub fn HouseClock.by_device(
  league: League,
  device_time: DeviceTime,
  moment: Moment,
) -> HouseClock? {
  claim (result is not none) == is_near(league, device_time)
  claim if result is some(clock) {
    60 * (league.time - 10) + clock.read(moment) == device_time / 1000
      and clock.speed == :real
      and was_set_by(clock, moment)
  }

  HouseClock { speed: :real, set_at: moment, set_to: try near_league_time(league, device_time) }
}

// How many seconds it's behind the device's. It's none if that's less than a minute, or if the
// device's time is too far from league time.
pub fn HouseClock.time_behind(
  self,
  league: League,
  device_time: DeviceTime,
  moment: Moment,
) -> Size? {
  // The two clocks' seconds needn't turn together, so the gap between their faces may be one more.
  spec gap = device_time / 1000 - (60 * (league.time - 10) + @read(moment))
  claim if is_near(league, device_time) and gap > 60 { result is not none }
  claim if result is some(behind) {
    is_near(league, device_time) and behind >= 60 and gap - 1 <= behind <= gap
  }

  // Going by whole seconds would make the figure flicker.
  behind = ((try near_league_time(league, device_time)) - @milliseconds(moment)) / 1000
  if behind < 60 { none } else { behind }
}

// The device's time as the house clock would have it, if that's within an hour of league time.
fn near_league_time(league: League, device_time: DeviceTime) -> Milliseconds? {
  time = device_time - 1000 * begins_at(league)
  if earliest_start <= time.floor_div(1000) <= latest_start { time } else { none }
}

// It's no more than an hour from league time, to the second.
pub spec fn is_near(league: League, device_time: DeviceTime) -> Bool {
  -3600 <= device_time / 1000 - 60 * league.time <= 3600
}

pub fn HouseClock.read(self, moment: Moment) -> Seconds {
  claim never panics

  @milliseconds(moment).floor_div(1000)
}

pub spec fn was_set_by(clock: HouseClock, moment: Moment) -> Bool {
  clock.set_at.ms() <= moment.ms()
}

// Until closing time, each second on the device moves the clock on by what its speed says.
pub proof fn the_clock_keeps_its_speed(
  clock: HouseClock,
  moment: Moment,
  later: Moment,
  seconds: Int,
) {
  require was_set_by(clock, moment), seconds >= 0, later.ms() == moment.ms() + 1000 * seconds

  spec rate = match clock.speed {
    :paused => 0
    :real => 1
    :fast => 10
    :fastest => 60
  }

  claim clock.read(later) == min(clock.read(moment) + rate * seconds, 220 * 60)
}

// Whether it stands paused at ten to league time, as a new one does.
pub fn HouseClock.is_as_new(self) -> Bool { @speed == :paused and @set_to == 0 }

pub fn HouseClock.set_speed(edit self, speed: Speed, moment: Moment) {
  // A change of speed never makes the clock jump, and takes effect at once.
  claim @read(moment) == (old self).read(moment) and @speed == speed and was_set_by(self, moment)

  self = HouseClock { speed, set_at: moment, set_to: @milliseconds(moment) }
}

// If the device's clock has been put back, this sets the clock afresh at the time that it's known
// to have reached. Otherwise it would lose that time, and might stand still.
pub fn HouseClock.going_on_from(self, reached: Seconds, moment: Moment) -> HouseClock {
  claim result.read(moment) == max(@read(moment), reached)
  claim result.speed == @speed and was_set_by(result, moment)
  claim if was_set_by(self, moment) and @read(moment) >= reached { result == self }

  if @set_at.ms() <= moment.ms() and @read(moment) >= reached { return self }
  HouseClock { ..self, set_at: moment, set_to: max(@milliseconds(moment), reached * 1000) }
}

fn HouseClock.milliseconds(self, moment: Moment) -> Milliseconds {
  // The device's own clock may have been put back.
  passed = max(moment.ms() - @set_at.ms(), 0)
  min(@set_to + passed * Int(@speed.rate), closing_time * 1000)
}

// Ten to league time, in seconds since midnight.
fn begins_at(league: League) -> Int { 60 * league.time - lead_in_seconds }

// Returns the hour and minute, as in "6:30".
pub fn time_of_day(seconds: Int, league: League) -> Text {
  minutes = (begins_at(league) + seconds) / 60
  "{(minutes / 60 + 11) % 12 + 1}:{(minutes % 60).zero_pad(2)}"
}

// Gives the seconds too, as in "6:35:55", unless it's on a whole minute.
pub fn exact_time_of_day(seconds: Int, league: League) -> Text {
  rest = seconds.floor_mod(60)
  minute = time_of_day(seconds, league)
  if rest == 0 { minute } else { "{minute}:{rest.zero_pad(2)}" }
}

// Returns a length of time, as in "4:05" or "1:04:05".
pub fn stopwatch(seconds: Int) -> Text {
  proved require seconds >= 0

  minutes = seconds / 60
  rest = (seconds % 60).zero_pad(2)
  if minutes < 60 {
    "{minutes}:{rest}"
  } else {
    "{minutes / 60}:{(minutes % 60).zero_pad(2)}:{rest}"
  }
}
