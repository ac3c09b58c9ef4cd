// What's saved in the browser. It holds the steps and not their results, so that a night which is
// read back has been through the same rules as one that was never closed.
import json { Json }
import ./house_clock { HouseClock, Seconds }
import ./league { PairNumber, not_signed_in }
import ./night { Night }
import ./pair { Step }

// An undo is an entry of its own. If it struck out the step that freed a substitute, another pair's
// later use of that substitute would be refused when the journal was replayed.
pub type Act = step(Step) | undo
pub Act is Json

pub data Entry { number: PairNumber, at: Seconds, act: Act }
pub Entry is Json

pub data Journal {
  clock: HouseClock = HouseClock(),
  entries: List<Entry> = [],
  is_rehearsal: Bool = false,
}

pub Journal is Json

pub fn Journal.record(edit self, entry: Entry) {
  var night = replay(@entries)
  play(edit night, entry)
  @entries.push(entry)
}

pub fn replay(entries: [Entry]) -> Night {
  var night = Night(not_signed_in)
  for entry in entries {
    // An entry is refused here only if it was saved by hand, or under other house rules.
    play(edit night, entry) catch _ { continue }
  }

  night
}

fn play(edit night: Night, entry: Entry) {
  match entry.act {
    :step(step) => night.apply(entry.number, step, entry.at)
    :undo => night.undo(entry.number)
  }
}
