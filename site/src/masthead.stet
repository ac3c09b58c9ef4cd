import widgets/dialog
import ./desk
import ./house_clock { Speed, stopwatch, time_of_day }
import ./house_rules { lead_in_seconds }
import ./selection

pub view Masthead() {
  <header>
    <hgroup>
      <h1>"League Night Start-Up"</h1>
      <p>"{desk.league.name} · {desk.league.house}"</p>
    </hgroup>
    <WallClock/>
    <div class="segmented" role="group" aria-label="Clock speed">
      for speed in Speed.all {
        <button aria-pressed={desk.clock.speed == speed} on.click={choose_speed(speed)}>
          {speed.label}
        </button>
      }
    </div>
  </header>
}

action choose_speed(speed: Speed) {
  skip if running

  if speed == :real and desk.newest_state().awaits_device_time() {
    if desk.start_clock() { selection.open_most_urgent() }
    return
  }

  if desk.set_speed(speed) { return }
  if await dialog.confirm(
    "Run the clock at {speed.label}?",
    detail: "This uses up every pair’s practice and grace, and the time can’t be given back.",
    accept: "Yes, run at {speed.label}",
    decline: "No, leave it",
  ) {
    desk.set_speed(speed, has_said_yes: true)
  }
}

view WallClock() {
  <p class="wall-clock" role="timer">
    <strong>
      {time_of_day(desk.now, desk.league)}<small>":{desk.now.floor_mod(60).zero_pad(2)}"</small>
    </strong>
    <span>
      if desk.now < lead_in_seconds {
        "{stopwatch(lead_in_seconds - desk.now)} to league time"
      } else {
        "League time was {time_of_day(lead_in_seconds, desk.league)}"
      }
    </span>
  </p>
}
