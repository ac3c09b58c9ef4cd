// The page's state. Only the journal and her league are saved, and the night is derived from them.
// This file has what the views read. The rest are parts, so that no view can reach the saves.
import storage
import time
import widgets/toasts
import ./guidance
import ./house_clock { DeviceTime, Glance, HouseClock, Speed }
import ./journal { Act, Entry, Journal, read_saved }
import ./league { Bowler, OwnLeague, PairNumber }
import ./night_state { NightState, state_of }
import ./pair { Spot, Step }
import ./playback { replay }
import ./saved_league { SavedLeague, read_league }
import ./schedule

part desk/saves, desk/ticking, desk/clock_commands, desk/recording

pub live clock = @saved.value.clock
pub live is_rehearsal = @saved.value.is_rehearsal and @state.is_invented
pub live was_unreadable = @saved.value.was_unreadable
pub live pairs_to_check = @saved.value.pairs_to_check()

pub live saved_league = @league_slot.value
pub live has_league_save_failed = @league_slot.has_failed
live own_league = @saved.value.own_league(@saved_league.league)

pub live is_league_waiting =
  @saved_league.league is not none and @saved_league.league != @own_league

pub live state = state_of(@saved.value, saved: @saved_league.league)
pub live may_clear = @state.may_clear(@night, @is_league_waiting)

pub live now = @clock.read(@glance.moment)
pub live time_behind = @saved.value.time_behind(@device_time, @glance.moment)
pub live night = replay(@own_league, @saved.value.entries)
pub live league = @night.league
pub live most_urgent = schedule.most_urgent(@night.pairs, @now)

pub fn lanes(number: Int) -> Text { @night.pairs[number].lanes.label() }

// Tells her why a command did nothing.
fn refuse(reason: Str) -> Bool {
  toasts.show(reason, duration: 10s)
  false
}
