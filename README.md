# League Night Start-Up

This web page walks a bowling league's secretary through the start of a night. It takes each pair of
lanes from roll call to a legal lineup, practice, the grace period and the first ball, and works out
the handicap as people come and go. Each pair is one line, with its next check and the time left.
When someone rushes in late, the page gives her a sentence to read aloud.

There's no server. Her league and the night are saved in the browser, and the clock runs on while
the page is closed. Until she saves a league of her own, the page plays an invented one.

## Running it

The page is written in Stet. The first command serves it and prints its address, and the second
checks it.

    stet run --watch
    stet prove --thorough && stet test --thorough --scripts

## From roll call to a late arrival

Begin on a fresh page, which shows the invented league with three teams short.

1. Choose **Start the clock**. The panel for lanes 1–2 opens, since theirs is the first roll call.
2. Tap the line for **3–4**. Dot Kowalski hasn't signed in, so her place has an absentee score.
3. Choose **Roll call done**, and then **Lineups checked**. The pair is now practicing.
4. Choose **Roll the first ball**. Both lineups are legal, so they needn't wait for Dot.
5. Dot comes in. Tap her name under **Someone just came in?**, and then frame **2**.

Read out the sentence, and choose **Done**:

> Dot Kowalski arrived in the second frame and catches up, so the handicap changes from 3 pins for
> the Gutter Queens to 4 pins for the Pin Pushers.

A pair's panel is also where you mark a name absent, send in a substitute, record a forfeit or a
breakdown, and undo a step. **Start sheet** has every handicap to print, **House rules** has the
rules for the captains, and **New night** clears the night.

## Entering your own league

1. If you've tried the example, choose **New night** and **Clear this night**.
2. Choose **League**, and type a league name, a house name and a league time.
3. Paste these rows into the box, and choose **Use these rows**. You can also type teams in.

```
Otters, Ann Bell, 150
Otters, Bo Chen, 160
Otters, Cal Dunn, 170
Otters, Di Evans, 180
The Misfits, Ed Fox, 140
The Misfits, Fay Gill, 145
The Misfits, Gil Hart, 155
The Misfits, Hana Ito, 165
Sub, Zoe Park, 172
```

4. Choose **Add a match**, which suggests these two teams on lanes 1–2, and then **Save**.

The board now has one pair, whose handicap is 44 pins for the Misfits. On the night, choose **Start
the clock** within an hour of league time.

## The rules

A *step* is one thing that she records for a pair, such as an absence or the first ball. A *regular*
is a bowler on the team's own roster.

### Rules that must always hold

- A pair can start exactly when both teams have a legal lineup or a forfeit is recorded. It needn't
  wait for its checks, for the other team after a forfeit, or for the end of a breakdown.
- Each place holds one bowler, substitute or absentee score, and the handicap always reflects it.
- A step or an undo leaves every other pair untouched, and one that's refused changes nothing.
- No team, person or pair of lanes is in a night twice.
- A breakdown holds that pair's clock while the rest run on, so it costs no practice or grace. The
  first of the known limits is the one exception.

### Lineups and handicaps

- A lineup has four places. It's legal when at least three people bowl and two are regulars.
- An absentee score is the bowler's average less 10 pins. The team with the lower total gets 80% of
  the difference, rounded down.
- Game two's handicap puts everyone who has come in back in their own place.
- On her league everyone begins as here. The invented one begins with the same four bowlers missing.

### Substitutes and walk-ins

- The whole house shares the substitutes, who can be sent in only before the first ball.
- **Someone else** sends in a walk-in, whose name can't be in tonight's matches or among the
  league's substitutes. A walk-in stays on tonight's list even after an undo, but doesn't join the
  league or count toward its 20 substitutes.
- A walk-in who holds no other place can be entered again, on any average, and is listed once, as
  entered last. An undo brings back the place's old average and leaves the list alone.

### The timetable

- Each pair's clock counts from ten to league time. Roll calls fall due a minute apart, or 45
  seconds with more than nine pairs, and each lineup check falls due 45 seconds later.
- Practice ends at league time. The pair then gets up to five minutes of grace while a team that
  hasn't forfeited has an empty place or isn't legal.
- The first ball is due a minute after there's nothing more to wait for. Once grace is over, the
  check is "Sub or forfeit" for as long as a team is neither legal nor forfeited.
- The only line in color is the pair with the least time left that's neither held nor started.
- A deadline that isn't on a whole minute gives its seconds, as in "until 6:35:55".
- A breakdown can't be recorded before ten to league time, or on her league until the clock has run.
  A repair or the first ball ends it.

### Forfeits

- Only a team that isn't legal can forfeit, and until its grace is over it has to concede. The
  forfeit is lifted if the team becomes legal before the first ball.
- The question about conceding gives a time of day while the pair's clock runs, and the time left
  during a breakdown. After the first ball it gives no deadline, and offers Cancel in place of Keep
  waiting.
- The line, at any width, and the start sheet name each team that has forfeited or isn't legal. The
  advice names a team that's neither legal nor forfeited, except at roll call, in a breakdown, or in
  practice with no forfeit.

### Late arrivals

- A late bowler catches up through the third frame, unless a substitute has the place or the team
  has forfeited. Otherwise they join in game two. The frame that she taps is believed, even if it's
  earlier than another arrival's.
- Choosing a frame for a pair that could have started also records its first ball, which then reads
  "by 6:45". **Wrong person** and **They haven't started** take that back, unless another tab has
  taken a step on the pair meanwhile.

### Corrections

- After the first ball, tapping a regular who is shown as bowling asks whether they're missing, even
  if they were recorded as catching up. The question closes if another tab corrects that bowler,
  undoes the first ball or clears the night.
- **Not here** gives the place its absentee score for all of game one, and the bowler can then
  arrive late. This correction is one step, at the time that she makes it, and the only one that
  takes anyone out of a game. It changes no other place, late ruling or first ball.
- A correction that would leave no legal lineup and no forfeit is refused, with the reason. She can
  wait for a teammate to catch up, or undo the first ball and then fill a place or record a forfeit.
- Once either team has forfeited, a correction may leave the other without a legal lineup. The
  sentence says so, and it's for her to record that forfeit.

### Undo

- Undo puts a pair back exactly as it was before its latest step. It's refused if that would bring
  back a substitute who is now on another pair, on any average, and the page says where they are.

### The house clock

- On her league, **Start the clock** sets it to the device's time of day, and earlier steps count as
  taken then. So does **Real time**, if the clock hasn't run. More than an hour from league time,
  both refuse and say when she can start.
- A clock that hasn't run stands at ten to league time. The invented league's always begins there,
  at 6:20, and so does a dry run, which is what 10× and 60× give on hers.
- Within an hour of league time, a clock of hers that has run and is a minute or more behind the
  device's says how far, even while it's paused. **Put it right** sets it to the device's time, in
  real time, and steps keep their times. The clock is never put back, so one that's ahead gets no
  notice.
- Start the clock and Put it right make the night a real one. On a real night, going from Pause or
  Real time to 10× or 60× asks each time. The clock keeps its speed while she decides. Other nights
  don't ask.
- The house closes three and a half hours after league time.

### Rehearsals

- **Rehearse at 10×** plays the invented league with a jammed pinsetter, a flat tire and two
  latecomers. Correcting one of those two brings back the cue for their arrival.
- It's offered until the clock has run, and on her league only until the night has begun.

### Her league

- A league has a name, a house, a league time from 8:00 am to 10:00 pm, 2 to 24 teams, up to 20
  substitutes, and one or more matches on lanes 1–2 to 99–100. A team without a match has a bye.
  Removing a team removes its match, and renaming one keeps it.
- Names are trimmed, and have 1 to 30 characters. No two teams share one, nor two people, ignoring
  case, and no team is called "Sub". Averages are whole numbers from 0 to 300.
- Pasted rows have a team, a bowler and an average, split at tabs, or at commas in a row with no
  tab. The team "Sub" means a substitute, and a team's rows needn't be together. Empty cells at the
  end of a row are ignored, and blank rows are skipped but count in a row's number.
- A paste replaces all teams and substitutes. It keeps the matches whose teams both remain, going by
  their names and ignoring case.
- Nothing counts until she saves, and leaving with unsaved changes asks first. A bad paste or save
  changes nothing, keeps her typing, and names the row or field. Save is also refused while the
  paste box holds unused rows, or if another tab has saved the league meanwhile.
- The league outlasts reloads and New night. It applies at once until the night has begun, which is
  when it has had a step, even an undone one, or its clock has run. After that the night keeps the
  league that it began with, and the page says that the saved one waits for New night.

### Damaged saves

- A night that can't be read gives a fresh one. A saved step that the rules refuse is passed over,
  and its lanes are named for her to check, since a saved undo of it takes back the step before.
  Either notice stays, in every tab and after a reload, until she dismisses it or chooses New night.
- A league that can't be read is announced until she dismisses that or saves a league. Neither an
  unreadable league nor an unreadable night takes the other with it.

## Known limits

- If she records a repair while the clock is behind, the pair loses the minutes that were paused.
  It's accepted, since she may have paused the whole house on purpose, and the notice tells her to
  see to the clock first. To get the time back, put the clock right, undo the repair and record it
  again.
- She can't set the clock to a time of her choosing. Pause doesn't ask first, and nor does a dry
  run, which takes away Start the clock. If that gets ahead of the device, she has to pause until
  it's right or choose New night.
- If the device's clock is put back and then restored, the house clock ends up ahead by that much.
  If it's put back while the page is closed, the time since the last step may be lost.
- Start the clock moves a first ball that's already recorded on her league to that moment.
- There's no Redo, and Undo doesn't ask, so an undone breakdown or first ball loses its time for
  good.
- While a correction is refused, the start sheet goes on counting that bowler as here. A bowler who
  leaves partway through a game is outside this page's job.
- In a short window, a correction's sentence can be below the edge, and the page doesn't scroll to
  it.
- An open question about conceding keeps its words if another tab holds or starts the pair.
- A night whose clock never ran keeps its steps with no notice, so last week's absences can become
  tonight's until she chooses New night.
- Names that differ by an inner space or a kind of apostrophe count as different people. Teams
  called "Misfits" and "The Misfits" can meet, and a sentence then fits either.
- Team size and the other house rules can't be changed on the page. A saved league can be changed,
  but not deleted.
- If two tabs save within a few milliseconds of each other, one step may be lost.
- Nights that earlier versions saved still open, but lack what those versions didn't record. A first
  ball has no "by", and running fast doesn't ask until the clock is put right. A breakdown from
  before the start counts from the start, or from ten to league time if she starts early.
- An earlier version can't read a night that has had a missed first ball, a walk-in, an early start
  or a correction, and may take a night of her league for the invented one's. It passes over a
  walk-in who was entered again, and the invented league's substitutes.
- Stet's pages are experimental, and this one has been tried only in Chromium.

## What's proved

The page saves each step and undo as an entry in a journal, and works out the night by replaying
them. These are proved for any league, from the entry to the night that results.

| Subject | What's proved | In site/src |
|-|-|-|
| Starting | A pair can start exactly when its rule says, and no game is ever under way otherwise. A first ball has its step's time, and is marked as missed just when it was recorded that way. | step_rules, pair |
| Lineups | A lineup is legal exactly by its rule. Until the first ball, a place can be given to its bowler, an absentee score or any free substitute, and no other place changes. | lineup, step_rules, night |
| Handicaps | Both games' handicaps follow whoever holds the places, and never make a team the favorite. | handicap, pair |
| Nobody twice | No substitute holds two places, on any average, and no team, person or lanes are in a night twice. The pairs are the league's matches, in lane order. | pair, night, only_once |
| Walk-ins | One is accepted exactly when the rules allow, and is placed and listed as entered. No entry takes anyone off the list, or changes the league. | night, playback |
| Forfeits | One is accepted exactly when the team isn't legal and hasn't forfeited. It falls on that team alone, and stands until the team is legal. The lists of teams that have forfeited or aren't legal hold just those teams. | step_rules, pair, amiss |
| Arrivals and corrections | Exactly those who haven't come are listed as missing. A late bowler catches up exactly when the rule says. A correction is accepted exactly when the pair has started, the place holds its regular, and two legal lineups or a forfeit remain. Neither changes another place, and no other step takes anyone out of a game. | step_rules, pair |
| Breakdowns | A breakdown or a repair is accepted exactly when the rules allow. The pair's clock stops, and goes on from there. Otherwise it keeps pace with the house clock. | journal, step_rules, pair_clock |
| Undo | It follows its rule, and any step can be undone at once. No step or undo touches another pair or the house clock, and a refused one changes nothing. A pair's list of steps always leads to the pair as it stands. | night, journal |
| The timetable | Each pair's check and time left follow it, and the most urgent pair is the right one, with ties going to the lower lanes. The function that gives a deadline as a time of day is never called for a held or started pair. | schedule, guidance |
| The house clock | It runs at the chosen speed until closing, and a change of speed never makes it jump. Given the device's time, starting it and putting it right follow their rules, and putting it right costs a held pair nothing. Near league time it's found to be behind, to within a second, if it's over a minute slow, and never if it's under one. A change of speed needs a yes exactly when the rule says. If the device's clock is put back, it goes on from the latest step or the time last seen. | house_clock, journal/clock_controls |
| Her league | A night that has begun keeps its league. Her edits replace a readable saved league exactly when no other tab has saved since she began them. | night_state, journal, saved_league |
| Damaged saves | Each saved entry, even one written by hand, is played by the rules or changes nothing. The pairs to check are exactly those with a refused entry that she hasn't dismissed, and dismissing changes no entry. | playback, journal/damage |
| Asking first | No control runs a real night fast, records a correction or clears the night without a yes in a dialog. None records a forfeit without a yes, unless it has found that pair's grace to be over. | app |

### Where the proofs stop

- They take on trust whether two names are the same, whether a name is the league's, and whether the
  clock stands as new. So it's only tested that case is ignored, that a bowler with a bye can walk
  in, and that the clock can't be started twice.
- They leave out a pair's clock so far off that it would overflow, which no journal that a browser
  can hold reaches. Nothing else can make recording or replaying panic.
- The last row rests on Stet's experimental model of a page. It's only tested that the yes was to
  the right question, and that grace was judged by the right time and the newest save. That the
  arrival dialog sends only arrivals is checked on every call.
- Her league's limits and names, and the ranges in a saved journal, are checked whenever one is made
  or read, and the proofs go on from there. That the invented league's names differ is tested.

### What's only tested

- All that the page shows is only tested. That includes its sentences, advice and deadlines, which
  buttons it offers, who begins as missing, and its fit on phones, tablets and paper.
- So is the way from each control to its entry, for every pair and place. That includes double taps,
  changing a late arrival's answer, and catching up a tab that has missed another's saves.
- So is the page's use of the device's clock: its time zone, noticing that it was put back, when the
  notice of a slow clock appears, and that a pair is charged only for time on working lanes.
- So are the League screen, the rehearsal, and saving. That includes unreadable and older saves,
  that a night takes its copy of the league as it begins, and that a real night stays one until New
  night.

A crash of the browser, and a device's clock that's put back while the page is open, were tried only
by hand.

## Finding your way in the code

The code is in site/src, with each module's tests beside it and their shared helpers in
helpers.tests.

| To find | Read |
|-|-|
| The numbers in the house rules | house_rules |
| When each step is allowed, and what it has to do | step_rules, and then pair and night |
| The night's states, and what each allows | night_state |
| What's saved, and how it's replayed | journal, playback, saved_league, saved_substitute |
| The page's state and commands | desk, selection |
| The page's words | guidance, wording, amiss |
| The views | app, and the modules that it draws |

The page uses Stet's look, icons, dialog, menus, toasts and extra/data_table. It leaves these parts:

- **extra/undo** can't show its earlier steps, which the transcript needs, or look at one before
  restoring it, which the substitutes need.
- **extra/data_table** draws the start sheet, but not the board or the lineups, which are lists of
  large buttons with no headings. Its grid checks each cell as it's edited, and the League screen
  has to keep whatever she types until she saves.
- **toasts** give a refusal's reason, but not the notices of a damaged save or a clock that's
  behind. Those have to outlast a reload, go when another tab settles them, and cover no control.
- **tabs** would hide the clocks, and **shortcuts** would add little for someone walking the lanes
  with a tablet. Every control works by keyboard, and Escape closes a pair.
