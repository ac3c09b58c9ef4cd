// The mishaps of a rehearsal. A cue only tells her what has happened, and it stays until the night
// shows that she has dealt with it.
import ./league { PairNumber }
import ./lineup { Frame }
import ./night { Night }
import ./pair { Pair }
import ./wording { ordinal }

const jammed_pair: PairNumber = 4
const jam_time = 7 * 60
const repair_seconds = 150
const phone_call_time = 11 * 60

pub fn cue(night: Night, now: Int) -> Text? {
  // The phone call is last, since she may rightly leave it until the grace period is over.
  breakdown(night, now)
    else latecomer(night.pairs[1], "Dot Kowalski", 2, now)
    else latecomer(night.pairs[5], "Walt Nakamura", 5, now)
    else phone_call(night.pairs[3], now)
}

fn breakdown(night: Night, now: Int) -> Text? {
  pair = night.pairs[jammed_pair]
  if pair.has_started() or now < jam_time { return none }
  hold = night.histories[jammed_pair].last_where(change => change.step == :hold)
    else return "Crunch. A pinsetter has jammed on lanes {pair.lanes.label()}."
  if not pair.clock.is_held() or now < hold.at + repair_seconds { return none }
  "The mechanic waves. Lanes {pair.lanes.label()} are fixed."
}

// A rehearsed frame takes two minutes.
fn latecomer(pair: Pair, name: Str, frame: Frame, now: Int) -> Text? {
  :started(first_ball) = pair.stage else return none
  if not is_missing(pair, name) or now < first_ball.at + (frame - 1) * 120 { return none }
  "{name} runs in, shoes in hand. Lanes {pair.lanes.label()} are in the {ordinal(frame)} frame."
}

fn phone_call(pair: Pair, now: Int) -> Text? {
  are_stranded = is_missing(pair, "Ray Ortiz") and is_missing(pair, "Lena Ortiz")
  if now < phone_call_time or not are_stranded or pair.has_started() or pair.can_start() {
    return none
  }

  "Ray and Lena Ortiz phone with a flat tire. Lanes {pair.lanes.label()} need a sub or a forfeit."
}

fn is_missing(pair: Pair, name: Str) -> Bool {
  pair.places().any(place => place.regular.name == name and place.is_missing())
}
