# League Night Start-Up

It's ten minutes to league time, and three teams are short. This page walks a bowling league's
secretary through six pairs of lanes: roll call, legal lineup, practice, grace period, first ball.
Each pair is one line, with its next check and the time left. The most urgent is the only thing in
color.

It's written in Stet, whose pages are experimental, and it has been tried only in Chromium. There's
no server. The night is saved in the browser, and its clock runs on while the page is closed.

    stet run --watch    # serves the page, and prints its address
    stet prove --thorough && stet test --thorough --scripts

## Using it

- **Start the clock** at ten to league time, or **Rehearse at 10×**, which adds a jammed pinsetter,
  a flat tire and two latecomers. The clock can be paused or sped up at any time.
- **Tap a pair** to see what to do now. There you can mark a name here or absent, send in a
  substitute, record a forfeit or a breakdown, and undo that pair's steps one at a time.
- **When someone rushes in,** tap the name and the frame, and read out the sentence:

  > Dot Kowalski arrived in the second frame and catches up, so the handicap changes from 3 pins for
  > the Gutter Queens to 4 pins for the Pin Pushers.
- **Start sheet** has every handicap to print, and **House rules** has the invented rules in words.

## The rules that it keeps

These are proved of the code that holds the rules. The proofs about time leave out readings so large
that they'd overflow a 64-bit number, and the house clock stops at 10 pm.

| Rule | In site/src |
|-|-|
| A pair that hasn't started can start exactly when both lineups are legal or a forfeit is recorded, and no game is ever under way otherwise. | pair, night |
| A lineup is legal exactly when at least three people bowl, at least two of them from its roster. A legal team never has a forfeit against it. | lineup, pair |
| Each place holds one bowler, substitute or absentee score (by its type). No substitute holds two places, on one pair or across the house. | lineup, pair, night |
| A place counts for its holder's average, or an absentee's less 10 pins. The lower total gets 80% of the difference, rounded down, which never makes it the favorite. | lineup, handicap |
| A late bowler catches up exactly when it's the third frame or earlier, no substitute has the place, and the team hasn't forfeited. No other place changes. | pair |
| A breakdown holds a pair's clock and its countdown, and the clock goes on from where it stopped. A clock that isn't held keeps pace with the house. | pair_clock, pair, schedule |
| A step or an undo leaves every other pair untouched, and one that's refused changes nothing. An undo that's accepted puts its pair back as it was before the step. | night |
| The most urgent pair has the least time left, of those that are neither held nor started. | schedule |
| A pair's next check is never "Sub or forfeit" until its own clock has run fifteen minutes. | schedule |
| Changing the clock's speed never makes it jump. | house_clock |

These are only tested:

- All that the page shows, and that each button takes the step that it names. That includes showing
  the current handicap, which is worked out afresh from the lineups and never stored.
- The sentences, the timetable's deadlines, ties for the most urgent, and game two's handicap.
- That an undo, a substitute, a forfeit or a breakdown is accepted when it should be.
- Saving, two tabs at once, the rehearsal, and the fit on phones and tablets.

Printing hasn't been tested.

## Where the brief left a choice

- "Exactly when" is taken at its word. A pair may start before its checks are done, or during a
  breakdown, which that ends. One forfeit is enough even if neither team is legal.
- The substitutes are shared. An undo that would take one back from another pair is refused, and the
  page says where that person is.
- A forfeit before the grace period ends needs the team to concede. A forfeit is lifted if the team
  becomes legal before the first ball.
- Choosing a frame for a pair that could have started also records its first ball.
- Roll calls fall due a minute apart, and each lineup check 45 seconds later. The first ball is due
  a minute after there's nothing more to wait for.
- Every new night begins with the same four bowlers missing. The teams are in site/src/league.stet
  and the numbers in site/src/house_rules.stet, and can't be edited on the page.

## Stet's parts

It uses the look, icons, dialog, menus, toasts and extra/data_table. It leaves these:

- **extra/undo** can't show its earlier steps, which the transcript needs, or look at one before
  restoring it, which the substitutes need.
- **extra/data_table** draws the start sheet, but not the board or the lineups, which are lists of
  large buttons with no headings.
- **tabs** would hide the clocks, and **shortcuts** would add little for someone walking the lanes
  with a tablet. Every control works by keyboard, and Escape closes a pair.
