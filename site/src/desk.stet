// The page's state. The journal is the only part that's saved, and the night is derived from it.
import storage
import ./house_clock { Speed }
import ./journal { Journal }
import ./schedule

const tick = 200ms

live saved = storage.slot("league-night", Journal {})
var moment = Clock.now()

pub live clock = @saved.value.clock
pub live now = @clock.read(@moment)
pub live night = journal.replay(@saved.value.entries)
pub live most_urgent = schedule.most_urgent(@night.pairs, @now)

task keep_time {
  run while @clock.speed != :paused

  loop {
    @moment = Clock.now()
    await sleep(tick)
  }
}

pub fn set_speed(speed: Speed) {
  changed_at = Clock.now()
  @moment = changed_at
  @saved.change(it => it.clock.set_speed(speed, changed_at))
}
