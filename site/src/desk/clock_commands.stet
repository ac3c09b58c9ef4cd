// What the buttons for the house clock do.
part of desk

// Returns false if she has to be asked first. The newest save decides, even if this tab missed it.
pub fn set_speed(speed: Speed, has_said_yes: Bool = false) -> ignorable Bool {
  mend_and_read_clock()
  changed_at = @glance.moment
  newest = newest_league().league
  @saved.change(it => {
    if speed != :paused { it.settle_league(newest) }
    it.set_speed(speed, changed_at, has_said_yes)
  })
}

// Returns false, and tells her why, if it's too far from league time.
pub fn start_clock() -> Bool {
  (newest, moment) = (newest_league().league, Clock.now())
  time_of_day = device_time_at(moment)
  if not @saved.change(it => it.make_real(newest, time_of_day, moment)) {
    return refuse(guidance.when_to_start(@league))
  }

  set_speed(:real)
  true
}

pub fn put_clock_right() {
  if not is_up_to_date() { return }
  mend_and_read_clock()
  (time_of_day, moment) = (@device_time, @glance.moment)
  @saved.change(it => it.put_clock_right(time_of_day, moment))
}

// Returns false if this tab had fallen behind, since another may have begun the night for real.
pub fn rehearse() -> Bool {
  if not is_up_to_date() { return false }
  @saved.change(it => it.is_rehearsal = true)
  set_speed(:fast)
  true
}
