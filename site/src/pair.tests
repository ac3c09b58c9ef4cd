import ./helpers { edie, fran, lena, omar, ray }
import ./invented { gus, invented_league, june, not_signed_in }

// On lanes 7 and 8, the Night Owls total 630. The Turkey Hunters total 658 without Ray and Lena.
fn after(steps: [Step]) -> Pair {
  var pair = Pair(invented_league, 3, not_signed_in)
  for step in steps { pair.apply(step, 60) }
  pair
}

test "a pair can't start while a team has only two bowlers" {
  expect not after([]).can_start()
  expect after([:finish_roll_call, :begin_practice, :start]) fails Refusal.not_ready
}

test "a bowler, a substitute or a forfeit lets it start" {
  remedy: Step = each(:fill(ray, :bowler), :fill(lena, :substitute(gus)), :forfeit(:right))
  expect after([remedy, :start]).stage == :started(FirstBall { at: 60, was_missed: false })
}

test "the handicap follows whoever holds a place" {
  expect after([]).handicap() == :given(:left, 22)
  expect after([:fill(ray, :bowler)]).handicap() == :given(:left, 30)
  expect after([:fill(ray, :substitute(june))]).handicap() == :given(:right, 23)
}

test "a legal team can't forfeit, and a forfeit is lifted if the team becomes legal in time" {
  expect after([:forfeit(:left)]) fails Refusal.lineup_is_legal
  expect after([:forfeit(:right)]).has_forfeit()
  expect not after([:forfeit(:right), :fill(ray, :bowler)]).has_forfeit()
}

test "when neither team is legal, a forfeit falls on the one that's named" {
  side = each(Side.left, :right)
  pair = after([:fill(edie, :absentee), :fill(omar, :absentee), :forfeit(side)])
  expect (pair.left.has_forfeited, pair.right.has_forfeited) == (side == :left, side == :right)
}

test "a substitute can't fill two places" {
  twice: List<Step> = [:fill(ray, :substitute(gus)), :fill(lena, :substitute(gus))]
  expect after(twice) fails Refusal.substitute_is_busy(gus)
}

test "lineups close at the first ball" {
  expect after([:fill(ray, :bowler), :start, :fill(ray, :absentee)]) fails Refusal.lineups_closed
}

test "no step can be taken twice running" {
  step: Step = each(:fill(lena, :bowler), :finish_roll_call, :hold, :start)
  expect after([:fill(ray, :bowler), step, step]) fails Refusal.out_of_turn
}

test "the first ball ends a breakdown" {
  expect after([:fill(ray, :bowler), :hold]).clock.is_held()
  expect not after([:fill(ray, :bowler), :hold, :start]).clock.is_held()
}

test "a late bowler catches up in the third frame, and the handicap changes at once" {
  pair = after([:fill(ray, :bowler), :start, :arrive_late(lena, 3)])
  expect pair.place(lena).holder == :bowler
  expect pair.handicap() == :given(:left, 38)
}

test "in the fourth frame the absentee score stands, and the handicap changes for game two" {
  pair = after([:fill(ray, :bowler), :start, :arrive_late(lena, 4)])
  expect pair.place(lena).holder == :absentee
  expect pair.handicap() == :given(:left, 30)
  expect pair.next_game_handicap() == :given(:left, 38)
}

test "a substitute finishes the game, and a forfeit stands" {
  covered = after([:fill(ray, :substitute(gus)), :start, :arrive_late(ray, 1)])
  expect covered.place(ray).holder == :substitute(gus)
  expect after([:forfeit(:right), :start, :arrive_late(ray, 1)]).has_forfeit()
}

test "nobody is late before the first ball, and nobody arrives twice" {
  expect after([:arrive_late(ray, 1)]) fails Refusal.out_of_turn
  twice: List<Step> = [:fill(ray, :bowler), :start, :arrive_late(lena, 7), :arrive_late(lena, 1)]
  expect after(twice) fails Refusal.out_of_turn
}

test "a correction leaves the pair as if the roll call had found the absence" {
  corrected = after([:fill(ray, :bowler), :start, :arrive_late(lena, 4), :not_here(edie)])
  expect corrected
    == after([:fill(edie, :absentee), :fill(ray, :bowler), :start, :arrive_late(lena, 4)])
  expect corrected.missing() == [edie]
  expect corrected.handicap() == :given(:left, 38)
  expect corrected.next_game_handicap() == :given(:left, 46)
}

test "only a roster bowler who is in a game can be corrected" {
  expect after([:not_here(edie)]) fails Refusal.out_of_turn
  started: List<Step> = [:fill(ray, :substitute(gus)), :start]
  expect after(started + [Step.not_here(ray)]) fails Refusal.out_of_turn
  expect after(started + [Step.not_here(lena)]) fails Refusal.out_of_turn
  expect after(started + [Step.arrive_late(lena, 4), :not_here(lena)]) fails Refusal.out_of_turn
  expect after(started + [Step.not_here(edie), :not_here(edie)]) fails Refusal.out_of_turn
  expect after(started + [Step.arrive_late(lena, 3), :not_here(lena)]) == after(started)
}

test "a correction can't leave a team bowling with two people, or with one regular" {
  expect after([:fill(ray, :bowler), :start, :not_here(fran)]) fails Refusal.would_not_be_legal(
    "Turkey Hunters"
  )
  expect after([
    :fill(ray, :substitute(gus)),
    :fill(lena, :substitute(june)),
    :start,
    :not_here(fran),
  ]) fails Refusal.would_not_be_legal("Turkey Hunters")
}

test "once a team has forfeited, either team can be corrected, and the forfeit stays its own" {
  pair = after([:forfeit(:right), :start, :not_here(fran), :not_here(edie), :not_here(omar)])
  expect pair.missing() == [edie, omar, fran, ray, lena]
  expect pair.right.has_forfeited and pair.left.is_unsettled()
}
