import ./helpers { Pick, dot, ray, tuesday_fours }
import ./invented { invented_league, marv, not_signed_in }
import ./lineup { Holder }
import ./pair { Spot }

test "undo takes back one pair's step, and keeps what other pairs did after it" {
  var night = Night(invented_league, not_signed_in)
  night.apply(1, :fill(dot, :bowler), 10)
  night.apply(3, :hold, 20)
  night.undo(1)
  expect night.pairs[1] == Pair(invented_league, 1, not_signed_in)
  expect night.pairs[3].clock == :held(20)
  expect night.undo(1) fails Refusal.out_of_turn
}

test "a substitute can bowl on only one pair" {
  var night = Night(invented_league, not_signed_in)
  night.apply(1, :fill(dot, :substitute(marv)), 10)
  expect night.apply(3, :fill(ray, :substitute(marv)), 20) fails Refusal.substitute_is_busy(marv)
}

test "a substitute can't be chosen for their own place, though a walk-in can be entered there" {
  var night = Night(invented_league, not_signed_in)
  uma = Substitute { name: "Uma Vale", average: 150 }
  for now in [10, 20] { night.walk_in(1, dot, uma, now) }
  expect night.apply(1, :fill(dot, :substitute(uma)), 30) fails Refusal.substitute_is_busy(_)
}

test "undo won't take back a substitute who has moved on, until that pair lets go" {
  var night = Night(invented_league, not_signed_in)
  night.apply(1, :fill(dot, :substitute(marv)), 10)
  night.apply(1, :fill(dot, :bowler), 20)
  night.apply(3, :fill(ray, :substitute(marv)), 30)
  expect night.undo(1) fails Refusal.substitute_is_busy(marv)
  night.undo(3)
  night.undo(1)
  expect night.find(marv) == 1
}

test "any step can be undone at once, which restores the whole night" (
  steps: List<(Bool, Step, Pick)>,
) {
  var night = Night(invented_league, not_signed_in)
  for now, (is_first, step, pick) in steps {
    number = if is_first { 1 } else { 3 }
    before = copy night
    night.apply(number, pick.step(step), now) catch _ { continue }
    var undone = copy night
    undone.undo(number)
    expect undone == before
  }
}

test "a night has a pair for each of its league's matches, and no other" {
  var night = Night(tuesday_fours, [])
  expect night.pairs.map(pair => "{pair.lanes.label()} {pair.left.team} v {pair.right.team}")
    == ["13–14 Otters v The Misfits", "21–22 Comets v Badgers"]
  expect night.pairs.map(pair => pair.handicap()) == [:given(:right, 44), :given(:right, 192)]
  expect night.apply(2, :start, 0) fails Refusal.no_such_pair
  expect night.undo(2) fails Refusal.no_such_pair
}

// A place on each side of either of the Tuesday Fours' pairs.
const on_left = Spot { side: :left, position: 1 }
const on_right = Spot { side: :right, position: 1 }

test "a walk-in needs a name of their own, and stays a substitute after an undo" {
  var night = Night(tuesday_fours, [])
  will = Substitute { name: "Will Young", average: 201 }
  expect night.apply(0, :fill(on_right, :substitute(will)), 0) fails Refusal.no_such_substitute
  expect night.apply(0, :fill(on_right, :substitute(marv)), 0) fails Refusal.no_such_substitute
  night.walk_in(0, on_right, will, 0)
  night.undo(0)
  night.apply(1, :fill(on_left, :substitute(will)), 0)
  for name in ["will young", "ZOE PARK", "Ann Bell", "Pat Roy"] {
    expect night.walk_in(
      0,
      on_right,
      Substitute { name, average: 0 },
      0,
    ) fails Refusal.name_is_taken(_)
  }

  night.apply(1, :start, 0)
  quin = Substitute { name: "Quin Sims", average: 151 }
  expect night.walk_in(1, on_right, quin, 0) fails Refusal.lineups_closed
  night.walk_in(0, on_right, quin, 0)
  expect night.substitutes.map(it => it.name) == ["Zoe Park", "Will Young", "Quin Sims"]
}

// There are few of each, so that the moves keep meeting. The first four names are two walk-ins'.
const names: List<Text> = [
  "Uma Vale", "UMA VALE", "Will Young", "will young", "Zoe Park", "Ann Bell",
]

type Who = Int where 0 <= it < 6
type Move = enter(Who, is_mistyped: Bool) | choose(Who) | own_bowler | undo

// A plain model, with two places on each of two pairs. A place that's none has its own bowler.
data Model {
  listed: List<Substitute> = [Substitute { name: "Zoe Park", average: 172 }],
  places: List<List<Substitute?>> = [[none, none], [none, none]],
  earlier: List<List<List<Substitute?>>> = [[], []],
}

fn person(bowler: Substitute) -> Text { bowler.name.lower_ascii() }

fn typed(who: Who, is_mistyped: Bool) -> Substitute {
  Substitute { name: names[who], average: if is_mistyped { 15 } else { 150 } }
}

fn Model.in_menu(self, who: Who) -> Substitute { @listed[who % @listed.size] }

// Returns none if the move has to be refused.
fn Model.after(self, number: Int, at: Int, move: Move) -> Model? {
  var next = copy self
  if move != :undo { next.earlier[number].push(@places[number]) }
  held = @places[number][at].map(person)
  match move {
    :enter(who, _) if who >= 4 => return none
    :enter(who, is_mistyped) => {
      bowler = typed(who, is_mistyped)
      next.places[number][at] = bowler
      match @listed.find_where(it => person(it) == person(bowler)) {
        some(i) => next.listed[i] = bowler
        none => next.listed.push(bowler)
      }
    }
    :choose(who) if held == person(@in_menu(who)) => return none
    :choose(who) => next.places[number][at] = @in_menu(who)
    :own_bowler if held is none => return none
    :own_bowler => next.places[number][at] = none
    :undo => next.places[number] = try next.earlier[number].pop()
  }

  people = (next.places[0] + next.places[1]).filter_map(it => it.map(person))
  if Set.of(people).size == people.size { next } else { none }
}

test "a walk-in can always be sent in on the average that she types, and never holds two places" (
  moves: List<(Bool, Bool, Move)>,
) {
  var night = Night(tuesday_fours, []), model = Model {}
  for (is_second_pair, is_right, move) in moves {
    (number, at) = (if is_second_pair { 1 } else { 0 }, if is_right { 1 } else { 0 })
    spot = [on_left, on_right][at]
    is_accepted = {
      match move {
        :enter(who, is_mistyped) => night.walk_in(number, spot, typed(who, is_mistyped), 0)
        :choose(who) => night.apply(number, :fill(spot, :substitute(model.in_menu(who))), 0)
        :own_bowler => night.apply(number, :fill(spot, :bowler), 0)
        :undo => night.undo(number)
      }

      true
    } catch _ {
      false
    }

    expected = model.after(number, at, move)
    expect is_accepted == (expected is not none)
    model = expected else model
    expect night.substitutes == model.listed
    for pair in night.pairs {
      expect [on_left, on_right].map(it => pair.place(it).holder)
        == model.places[pair.number].map(held => held.map(it => Holder.substitute(it)) else :bowler)
    }
  }
}
