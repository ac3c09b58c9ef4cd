// Keeps the time on the page moving.
part of desk

const tick = 200ms

var glance = Glance { clock: HouseClock(), moment: Clock.now() }

// The device's time of day at that glance.
var device_time = device_time_at(Clock.now())

task keep_time {
  restart on @clock, @state.may_fall_behind()

  // Her clock is watched even while it's paused, since that's when it falls behind.
  while @clock.speed != :paused or @state.may_fall_behind() {
    mend_and_read_clock()
    await sleep(tick)
  }
}

fn mend_and_read_clock() {
  moment = Clock.now()
  save_clock_if_put_back(moment)
  @glance = Glance { clock: @clock, moment }
  @device_time = device_time_at(moment)
}

// A tick saves only if the device's clock has been put back, since a save could cross another
// tab's.
fn save_clock_if_put_back(moment: Moment) {
  last_glance = @glance
  if @saved.value.clock_at(moment, last_glance) == @clock { return }
  @saved.change(it => it.clock = it.clock_at(moment, last_glance))
}

fn device_time_at(moment: Moment) -> DeviceTime {
  time.time_of_day(moment + 1m * Window.utc_offset_minutes()).ms_since_midnight()
}
