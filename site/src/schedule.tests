import ./helpers { dot, largest_league, practicing }
import ./invented { gus, invented_league, june, marv }
import ./pair { Spot }

fn due(check: Check, remaining: Int) -> Due { Due { check, remaining } }

test "roll calls fall due a minute apart, and each lineup check 45 seconds later" {
  var pair = Pair(invented_league, 2, [])
  expect next_check(pair, 10) == due(:roll_call, 170)
  expect next_check(pair, 200) == due(:roll_call, -20)
  pair.apply(:finish_roll_call, 200)
  expect next_check(pair, 200) == due(:legal_lineup, 25)
}

test "with more than nine pairs, roll calls fall due 45 seconds apart" {
  (pair_count, last_due) = each((1, 60), (9, 540), (10, 450), (12, 540))
  var last = Pair(largest_league(pair_count), pair_count - 1, [])
  expect next_check(last, 0) == due(:roll_call, last_due)
  last.apply(:finish_roll_call, 0)
  expect next_check(last, 0) == due(:legal_lineup, last_due + 45)
}

test "a full pair goes from practice straight to the first ball" {
  expect next_check(practicing(0), 599) == due(:practice, 1)
  expect next_check(practicing(0), 600) == due(:first_ball, 60)
}

test "a short pair gets five minutes of grace" {
  expect next_check(practicing(1), 600) == due(:grace, 300)
  expect next_check(practicing(1), 899) == due(:grace, 1)
  expect next_check(practicing(1), 900) == due(:first_ball, 60)
}

test "grace ends when the last bowler arrives, which leaves a minute for the first ball" {
  var pair = practicing(1)
  pair.apply(:fill(dot, :bowler), 700)
  expect next_check(pair, 710) == due(:first_ball, 50)
}

test "a team that still isn't legal after grace needs a substitute or a forfeit" {
  var pair = practicing(3)
  expect next_check(pair, 899) == due(:grace, 1)
  expect next_check(pair, 900) == due(:forfeit, 60)
  pair.apply(:forfeit(:right), 920)
  expect next_check(pair, 920) == due(:first_ball, 40)
}

test "a team with too many substitutes gets its grace too" {
  var pair = practicing(0)
  pair.apply(:fill(Spot { side: :left, position: 0 }, :substitute(marv)), 0)
  pair.apply(:fill(Spot { side: :left, position: 1 }, :substitute(gus)), 0)
  pair.apply(:fill(Spot { side: :left, position: 2 }, :substitute(june)), 0)
  expect next_check(pair, 600) == due(:grace, 300)
}

test "the most urgent pair has the least time left, and is neither held nor started" {
  var pairs: List<Pair> = [
    practicing(0),
    practicing(1),
    Pair(invented_league, 2, []),
    Pair(invented_league, 3, []),
  ]
  expect most_urgent(pairs, 30) == 2
  pairs[2].apply(:hold, 30)
  expect most_urgent(pairs, 30) == 3
  pairs[3].apply(:start, 30)
  expect most_urgent(pairs, 30) == 0
  expect most_urgent(pairs[2..], 30) is none
}
