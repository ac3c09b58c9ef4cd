import ./pair { Refusal, Spot }

const dot = Spot { side: :left, position: 1 }
const ray = Spot { side: :right, position: 1 }

fn step(number: PairNumber, taken: Step) -> Entry { Entry { number, at: 0, act: :step(taken) } }

test "a step that's refused isn't recorded" {
  var journal = Journal {}
  expect journal.record(step(3, :start)) fails Refusal.not_ready
  expect journal.entries.is_empty()
}

test "a forged entry can't start a pair that has no legal lineup" {
  night = replay(none, [step(3, :start), step(0, :start)])
  expect not night.pairs[3].has_started() and night.pairs[0].has_started()
}

test "an undo leaves the history of a pair that borrowed the substitute meanwhile" {
  var journal = Journal {}
  journal.record(step(1, :fill(dot, :substitute(:marv))))
  journal.record(step(1, :fill(dot, :absentee)))
  journal.record(step(3, :fill(ray, :substitute(:marv))))
  journal.record(step(3, :fill(ray, :bowler)))
  journal.record(Entry { number: 1, at: 0, act: :undo })
  night = replay(none, journal.entries)
  expect night.find(:marv) == 1 and night.histories[3].size == 2
}

test "a saved journal gives the night that was played" (entries: List<Entry>) {
  var journal = Journal {}, night = Night(invented_league, not_signed_in)
  for entry in entries {
    if entry.act == :step(:hold) and entry.at < 0 {
      expect journal.record(entry) fails Refusal.too_early_to_hold
      continue
    }

    play(edit night, entry) catch _ { continue }
    journal.record(entry)
  }

  expect replay(none, json.decode<Journal>(json.encode(journal)).entries) == night
}

test "an open page loses no time when the device is put back, and a second tab adds none" {
  (began, hour_back) = (Moment.from_seconds(1_800_000_000), Moment.from_seconds(1_799_996_400))
  var journal = Journal {}
  journal.clock.set_speed(:real, began)
  last_glance = Glance { clock: journal.clock, at: began + 7m }
  for _ in ["this tab", "another"] {
    journal.clock = journal.clock_at(hour_back, last_glance)
    expect journal.clock.read(hour_back + 1m) == 8 * 60
  }
}
