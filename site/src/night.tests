import ./helpers { tuesday_fours }
import ./invented { invented_league, not_signed_in }
import ./pair { Spot }

const dot = Spot { side: :left, position: 1 }
const ray = Spot { side: :right, position: 1 }

test "undo takes back one pair's step, and keeps what other pairs did after it" {
  var night = Night(invented_league, not_signed_in)
  night.apply(1, :fill(dot, :bowler), 10)
  night.apply(3, :hold, 20)
  night.undo(1)
  expect night.pairs[1] == Pair(invented_league, 1, not_signed_in)
  expect night.pairs[3].clock == :held(20)
  expect night.undo(1) fails Refusal.out_of_turn
}

test "a substitute can bowl on only one pair" {
  var night = Night(invented_league, not_signed_in)
  night.apply(1, :fill(dot, :substitute(:marv)), 10)
  expect night.apply(3, :fill(ray, :substitute(:marv)), 20) fails Refusal.substitute_is_busy(:marv)
}

test "undo won't take back a substitute who has moved on, until that pair lets go" {
  var night = Night(invented_league, not_signed_in)
  night.apply(1, :fill(dot, :substitute(:marv)), 10)
  night.apply(1, :fill(dot, :bowler), 20)
  night.apply(3, :fill(ray, :substitute(:marv)), 30)
  expect night.undo(1) fails Refusal.substitute_is_busy(:marv)
  night.undo(3)
  night.undo(1)
  expect night.find(:marv) == 1
}

test "any step can be undone at once, which restores the whole night" (steps: List<(Bool, Step)>) {
  var night = Night(invented_league, not_signed_in)
  for now, (is_first, step) in steps {
    number = if is_first { 1 } else { 3 }
    before = copy night
    night.apply(number, step, now) catch _ { continue }
    var undone = copy night
    undone.undo(number)
    expect undone == before
  }
}

test "a night has a pair for each of its league's matches, and no other" {
  var night = Night(tuesday_fours, [])
  expect night.pairs.map(pair => "{pair.lanes.label()} {pair.left.team} v {pair.right.team}")
    == ["13–14 Otters v The Misfits", "21–22 Comets v Badgers"]
  expect night.pairs.map(pair => pair.handicap()) == [:given(:right, 44), :given(:right, 192)]
  expect night.apply(2, :start, 0) fails Refusal.no_such_pair
  expect night.undo(2) fails Refusal.no_such_pair
}

test "a walk-in needs a name of their own, and stays a substitute after an undo" {
  var night = Night(tuesday_fours, [])
  will = Bowler { name: "Will Young", average: 201 }
  expect night.apply(0, :fill(ray, :substitute(:other(will))), 0) fails Refusal.no_such_substitute
  expect night.apply(0, :fill(ray, :substitute(:marv)), 0) fails Refusal.no_such_substitute
  night.walk_in(0, ray, will, 0)
  night.undo(0)
  for name in ["will young", "ZOE PARK", "Ann Bell", "Pat Roy"] {
    expect night.walk_in(0, ray, Bowler { name, average: 0 }, 0) fails Refusal.name_is_taken(_)
  }

  night.apply(1, :fill(dot, :substitute(:other(will))), 0)
  night.apply(1, :start, 0)
  quin = Bowler { name: "Quin Sims", average: 151 }
  expect night.walk_in(1, ray, quin, 0) fails Refusal.lineups_closed
  night.walk_in(0, ray, quin, 0)
  expect night.substitutes.map(it => Text(it.full_name()))
    == ["Zoe Park", "Will Young", "Quin Sims"]
}
