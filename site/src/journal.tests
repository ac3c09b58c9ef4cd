import ./helpers { Pick, dot, ray, step_entry, tuesday_fours }
import ./invented { marv, not_signed_in }
import ./night { Night }

test "a step that's refused isn't recorded" {
  var journal = Journal {}
  expect journal.record(step_entry(3, :start)) fails Refusal.not_ready
  expect journal.entries.is_empty()
}

test "a forged entry can't start a pair that has no legal lineup" {
  night = replay(none, [step_entry(3, :start), step_entry(0, :start)])
  expect not night.pairs[3].has_started() and night.pairs[0].has_started()
}

test "an undo leaves the history of a pair that borrowed the substitute meanwhile" {
  var journal = Journal {}
  journal.record(step_entry(1, :fill(dot, :substitute(marv))))
  journal.record(step_entry(1, :fill(dot, :absentee)))
  journal.record(step_entry(3, :fill(ray, :substitute(marv))))
  journal.record(step_entry(3, :fill(ray, :bowler)))
  journal.record(Entry { number: 1, at: 0, act: :undo })
  night = replay(none, journal.entries)
  expect night.find(marv) == 1 and night.histories[3].size == 2
}

test "a saved journal gives the night that was played" (generated: List<(Entry, Pick)>) {
  var journal = Journal {}, night = Night(invented_league, not_signed_in)
  for (drawn, pick) in generated {
    entry = pick.entry(drawn)
    if entry.act == :step(:hold) and entry.at < 0 {
      expect journal.record(entry) fails Refusal.too_early_to_hold
      continue
    }

    play(edit night, entry) catch _ { continue }
    journal.record(entry)
  }

  expect replay(none, json.decode<Journal>(json.encode(journal)).entries) == night
}

test "an open page loses no time when the device is put back, and a second tab adds none" {
  (began, hour_back) = (Moment.from_seconds(1_800_000_000), Moment.from_seconds(1_799_996_400))
  var journal = Journal {}
  journal.clock.set_speed(:real, began)
  last_glance = Glance { clock: journal.clock, moment: began + 7m }
  for _ in ["this tab", "another"] {
    journal.clock = journal.clock_at(hour_back, last_glance)
    expect journal.clock.read(hour_back + 1m) == 8 * 60
  }
}

type Minutes = Int where 0 <= it <= 3
type Move = start_clock | pause | real_time | put_right | breakdown | repair

// The measure is the device's time, since that's what the bowlers live through.
test "whatever she does with her clock, a pair is charged only for time on working lanes" (
  moves: [(Minutes, Move); 12],
) {
  var journal = Journal { league: tuesday_fours }
  var seconds = 0, working_seconds = 0, is_broken = false, was_paused = false
  for (minutes, move) in moves {
    seconds += 60 * minutes
    if not is_broken { working_seconds += 60 * minutes }
    moment = Moment.from_seconds(1_800_000_000 + seconds)
    device_time = 1000 * ((19 * 60 + 5) * 60 + seconds)

    // She does as the notice says, and puts the clock right before a repair.
    if move is :put_right | :repair { journal.put_clock_right(device_time, moment) }
    match move {
      :start_clock | :real_time => {
        expect journal.make_real(none, device_time, moment)
        expect journal.set_speed(:real, moment, false)
      }
      :pause => was_paused = journal.set_speed(:paused, moment, false)
      :put_right => {}
      :breakdown | :repair => {
        act = Act.step(if move == :breakdown { :hold } else { :resume })
        journal.record(Entry { number: 0, at: journal.clock.read(moment), act }) catch _ {
          continue
        }

        is_broken = move == :breakdown
      }
    }

    pair = replay(journal.league, journal.entries).pairs[0]
    charged = pair.clock.read(journal.clock.read(moment))
    expect charged <= working_seconds
    if journal.is_for_real and not was_paused { expect charged == working_seconds }
  }
}
