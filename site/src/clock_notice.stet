// Says when her clock has fallen behind the device's, since every time on the page is then wrong.
import ./desk
import ./house_clock { stopwatch }

pub view ClockNotice() {
  if desk.time_behind is some(seconds) {
    <div class="notice behind" role="alert">
      <p>
        // The figure grows while the clock is paused, and isn't announced again each second.
        "This clock is " <b aria-live="off">{stopwatch(seconds)}</b> " behind the device’s."
        // A repair keeps its time, so one that's recorded first would end the breakdown too soon.
        if desk.night.pairs.any(pair => pair.clock.is_held()) {
          " See to that before you record a repair."
        }
      </p>
      <button class="primary" on.click={desk.put_clock_right()}>"Put it right"</button>
    </div>
  }
}
