// The ways in which a journal's clock can be set.
part of journal

// Returns false if she has to be asked first.
pub fn Journal.set_speed(edit self, speed: Speed, moment: Moment, has_said_yes: Bool) -> Bool {
  spec speeds_up = old @clock.speed is :paused | :real and speed is :fast | :fastest
  claim result == (has_said_yes or not (old @is_for_real and speeds_up))
  claim if result { @clock.speed == speed } else { identical(self, old self) }
  claim @clock.read(moment) == (old @clock).read(moment)
  claim identical(self, Journal { ..old self, clock: @clock })

  needs_yes = @is_for_real and speed.is_fast() and not @clock.speed.is_fast()
  if needs_yes and not has_said_yes { return false }
  @clock.set_speed(speed, moment)
  true
}

// Marks the night as a real one, unless its clock has run. On her league that also sets the clock
// by the device's, and returns false if that's too far from league time. The invented league's
// clock needs no setting, and stands still until it's given a speed.
pub fn Journal.make_real(
  edit self,
  saved: OwnLeague?,
  device_time: DeviceTime,
  moment: Moment,
) -> Bool {
  spec tonight = (old self).own_league(saved)
  spec is_first = not clock_has_run(old self)
  claim result != (is_first and tonight is some(own) and not is_near(own, device_time))
  claim if is_first and result {
    @is_for_real and @league == tonight
  } else {
    identical(self, old self)
  }

  // The invented league's clock and steps are left alone.
  claim if tonight is none {
    identical(self, Journal { ..old self, is_for_real: @is_for_real })
  }

  // Hers takes the device's time, and each earlier step counts as taken then.
  claim if is_first and result and tonight is some(own) {
    start = device_time / 1000 - 60 * (own.time - 10)
    @clock.read(moment) == start
      and @clock.speed == :real
      and @entries.size == old @entries.size
      and every i, was in old @entries {
        @entries[i].at == start and @entries[i].number == was.number and @entries[i].act == was.act
      }
  }

  if not state_of(self).may_start_clock() { return true }
  if @own_league(saved) is some(league) {
    @clock = HouseClock.by_device(league, device_time, moment) else return false
    @league = league
    start = @clock.read(moment)
    @entries = @entries.map(entry => Entry { ..entry, at: start })
  }

  @is_for_real = true
  true
}

pub fn Journal.time_behind(self, device_time: DeviceTime, moment: Moment) -> Size? {
  if not state_of(self).may_fall_behind() { return none }
  @clock.time_behind(try @league, device_time, moment)
}

// Sets a clock that's behind to the device's time, and leaves any other alone.
pub fn Journal.put_clock_right(edit self, device_time: DeviceTime, moment: Moment) {
  claim if (old self).time_behind(device_time, moment) is none {
    identical(self, old self)
  } else {
    @league is some(own)
      and 60 * (own.time - 10) + @clock.read(moment) == device_time / 1000
      and @clock.speed == :real
      and @is_for_real
  }

  // The clock is never put back, and every step keeps its time.
  claim @clock.read(moment) >= (old @clock).read(moment)
  claim identical(self, Journal { ..old self, clock: @clock, is_for_real: @is_for_real })

  // A held pair loses none of its practice or grace.
  claim every pair: PairClock {
    if pair is :held(_) and (old @clock).read(moment) >= 0 {
      pair.read(@clock.read(moment)) == pair.read((old @clock).read(moment))
    }
  }

  if @time_behind(device_time, moment) is none { return }
  league = @league else panic("only her league's clock can be behind")
  @clock = HouseClock.by_device(league, device_time, moment) else panic("it's near league time")
  @is_for_real = true
}

// Returns the clock to go by. It's the saved one, unless the device's has been put back.
pub fn Journal.clock_at(self, moment: Moment, last_glance: Glance) -> HouseClock {
  spec time = result.read(moment)
  spec time_seen = if last_glance.clock == @clock {
    @clock.read(last_glance.moment)
  } else {
    earliest_start
  }

  // It keeps going, and is never behind a step that was saved or a time that was seen on it.
  claim result.speed == @clock.speed and was_set_by(result, moment)
  claim time >= @clock.read(moment) and time >= time_seen
  claim every entry in @entries { time >= entry.at }

  // It doesn't cost any team its grace by jumping further than that.
  claim time == @clock.read(moment)
    or time == time_seen
    or any entry in @entries { time == entry.at }

  var reached: Seconds = @entries.map(entry => entry.at).max() else earliest_start

  // If another tab has set the clock since, perhaps for a new night, that glance says nothing.
  if last_glance.clock == @clock { reached = max(reached, @clock.read(last_glance.moment)) }
  @clock.going_on_from(reached, moment)
}
