# League Night Start-Up

It's ten minutes to league time, and three teams are short. This page walks a bowling league's
secretary through her pairs of lanes: roll call, legal lineup, practice, grace period, first ball.
Each pair is one line, with its next check and the time left. The most urgent is the only thing in
color.

It's written in Stet, whose pages are experimental, and it has been tried only in Chromium. There's
no server. Her league and the night are saved in the browser, and the clock runs on while the page
is closed.

    stet run --watch    # serves the page, and prints its address
    stet prove --thorough && stet test --thorough --scripts

## A question for the owner

**Should a repair that's recorded while the clock is behind be refused?** Say that lanes break down
at 7:07, she pauses at 7:08, and at 7:12 she chooses Lanes fixed and only then Put it right. Steps
keep their times, so the repair stays at 7:08, and the pair loses four minutes of practice. For now
the notice tells her to see to the clock first whenever a pair is held. If she doesn't, undoing the
repair and recording it again gives the time back.

## The owner's rules and limits

- **A pair stops waiting only for a team that has forfeited.** The other gets its usual grace while
  it has an empty place or isn't legal. If it isn't legal, the advice names it, except at roll call
  or in a breakdown, and once grace is over the check is "Sub or forfeit".
- **The line and the start sheet name each team that's neither legal nor forfeited,** beside any
  forfeit, and so does a started pair's advice. The line says so on a phone too.
- **The question about conceding gives a time of day only while the pair's clock runs.** During a
  breakdown it gives the time left on that clock. After the first ball it gives no deadline, and
  offers Cancel in place of Keep waiting.
- **"Exactly when" is literal.** A pair may start before its checks are done, and one forfeit lets
  her roll the first ball at any time, even if neither team is legal.
- **A deadline that isn't on a whole minute gives its seconds,** as in "until 6:35:55".
- **A first ball that was recorded by choosing a frame reads "by 6:45".** One that she rolled, or
  that an earlier version saved, has its plain time.
- **A damaged save is announced.** One that can't be read gives a fresh night. An entry that the
  rules refuse is passed over, and its lanes are named for her to check, since a saved undo of it
  takes back the step before. Either notice stays, in every tab and after a reload, until she
  dismisses it or chooses New night.
- **A night begun by Start the clock never runs fast without her yes.** Going from Pause or Real
  time to 10× or 60× asks each time, and the clock keeps its speed while she decides. A night that
  was begun any other way, or saved by an earlier version, doesn't ask until it's put right.
- **The frame that she taps is believed,** even if it's earlier than another arrival's on that pair.
- **There's no Redo, and no way to set the clock to a time of her choosing.** An undone breakdown
  or first ball loses its time for good.
- **An undo that would take a substitute from another pair is refused,** and the page says where
  that person is.
- **Team size and the other house rules are fixed.** A team is always four bowlers, and the numbers
  in site/src/house_rules.stet can't be changed on the page.

### A bowler who isn't here after all

- **On a pair that has started, tapping a roster bowler who is shown as bowling asks whether they're
  missing,** even one who was recorded as catching up. It isn't offered for a substitute, or for a
  bowler who is sitting out.
- **Not here gives the place its absentee score for the whole of game one,** and both games'
  handicaps follow. The bowler is listed as missing, and can arrive late under the usual rules.
- **A correction changes no other place and no other pair.** The first ball keeps its time, and
  other bowlers' late rulings stand.
- **A correction that would leave no legal lineup and no forfeit is refused,** and the page says
  why. She can correct the name once a teammate has caught up, or undo the first ball and then fill
  a place or record the forfeit.
- **It's one step,** listed at the time she made it. Undo correction puts the pair back exactly as
  it was.
- **It's the only step that takes anyone out of a game,** and no substitute can be sent in after the
  first ball. A bowler who leaves partway through a game is outside this page's job.
- **Once either team has forfeited, a correction may leave the other without a legal lineup.** The
  sentence says so, and it's for her to record that forfeit.
- **The question about a missing bowler closes by itself** if another tab corrects that bowler,
  undoes the first ball or clears the night.
- **In a rehearsal,** correcting one of its two latecomers brings back the cue for their arrival.

### Her league

- **A league** has a name, a house, a league time from 8:00 am to 10:00 pm, 2 to 24 teams, up to 20
  substitutes, and one or more matches on lanes 1–2 to 99–100. A team without a match has a bye.
- **Names** are trimmed, and have 1 to 30 characters. No two teams share one, nor two people,
  ignoring case, and no team is called "Sub". Averages are whole numbers from 0 to 300.
- **A paste** has rows of team, bowler and average, split at tabs, or at commas in a row with no
  tab. Blank rows are skipped, and the team "Sub" means a substitute. It replaces all teams and
  substitutes, and keeps the matches whose teams both remain.
- **Nothing counts until she saves.** A bad paste or save changes nothing, keeps her typing, and
  names the row or field. A save is refused if another tab saved the league meanwhile. Leaving with
  unsaved changes asks first.
- **The league outlasts reloads and New night.** An unreadable one is announced, and neither it nor
  an unreadable night takes the other with it.
- **A night that has begun keeps the league that it began with,** whatever happens to the saved one.
  It has begun once it has had a step, even one that was undone, or its clock has run. Until then a
  saved league applies at once. Afterward it waits for New night, and the page says so.
- **No team, person or pair of lanes is in a night twice,** and the rules of starting, places,
  handicap and undo hold for any league. On hers, everyone begins as here.
- **A walk-in** can't have a name that's in tonight's matches or among the league's substitutes.
  They stay one of tonight's substitutes, even after an undo, and don't join the league.
- **A walk-in who holds no other place can be entered again,** and is sent in on the new average.
  They're listed once, as entered last. An undo puts the pair back exactly, old average included,
  and leaves the list alone. It's refused if that person is on another pair, on any average.
- **Until she saves a league, the night is an invented one's,** and a rehearsal always is. Its clock
  always begins at 6:20. On her league, a rehearsal is offered only before the night has begun.

### Her clock

- **Start the clock sets it to the device's time of day.** So does Real time, if the clock hasn't
  run, and that counts as Start the clock. More than an hour from league time, both refuse, and say
  when she can start. Earlier steps count as taken at the start.
- **On a clock that hasn't run, 10× and 60× give a dry run** from ten to league time.
- **A clock that has run, and is a minute or more behind the device's, says how far,** even while
  it's paused, and offers **Put it right**. That sets it to the device's time, in real time, and the
  night then counts as begun by Start the clock. Steps keep their times, and a held pair loses
  nothing.
- **The notice and Put it right appear only while the device's time is within an hour of league
  time,** and never on the invented league. The clock is never put back, so one that's ahead gets
  no notice.
- **Each pair's clock counts from ten to league time,** and a breakdown can't be recorded before
  then.
- **On her league, a breakdown is refused until the clock has run,** and she's told to start it.
- **Roll calls fall due a minute apart,** or 45 seconds with more than nine pairs. The house closes
  three and a half hours after league time.

## Using it

- **League** is where you enter your own. Paste the week's rows and choose **Use these rows**, or
  type the teams in. Then set the matches, and save.
- **Start the clock** within an hour of league time, or **Rehearse at 10×**, which plays an invented
  league with a jammed pinsetter, a flat tire and two latecomers. The clock can be paused or sped up
  at any time. If hers falls behind, **Put it right** catches it up.
- **Tap a pair** to see what to do now. There you can mark a name here or absent, send in a
  substitute or **Someone else**, record a forfeit or a breakdown, and undo that pair's steps one at
  a time.
- **When someone rushes in,** tap the name and the frame, and read out the sentence:

  > Dot Kowalski arrived in the second frame and catches up, so the handicap changes from 3 pins for
  > the Gutter Queens to 4 pins for the Pin Pushers.
- **When nobody steps up** for a name that's shown as bowling, tap it and choose **Not here**:

  > Di Evans isn’t here after all and takes an absentee score of 170, so the handicap drops from 44
  > to 36 pins for the Misfits.
- **Start sheet** has every handicap to print, and **House rules** has the rules in words.

## The rules that it keeps

A step is one thing that she records for a pair, such as an absence or the first ball. The page
saves each step and undo as an entry in a journal, and works out the night by replaying them. The
rules about steps are proved for any league, from the entry to the night that results.
site/src/step_rules.stet says when each step is allowed, and what it has to do.

| What's proved | In site/src |
|-|-|
| A pair that hasn't started can start exactly when both lineups are legal or a forfeit is recorded, and no game is ever under way otherwise. | step_rules, pair |
| A lineup is legal exactly when at least three people bowl, at least two of them from its roster. | lineup |
| A forfeit is accepted exactly when the team isn't legal and hasn't forfeited. It falls on that team and no other, and stands until the team is legal. A legal team never has one against it. | step_rules, pair |
| Each place holds one bowler, substitute or absentee score (by its type). Until the first ball it can be changed to its bowler, an absentee score or any of tonight's substitutes who is free. No other place changes. | lineup, step_rules, night |
| No substitute holds two places, on one pair or across the house, whatever averages they've been given. | pair, night |
| No team's name, person's name or pair of lanes is in a night twice, whatever steps, undos and walk-ins it has had. The pairs are the league's matches in lane order, each with its own teams and bowlers. | only_once, night |
| Until the first ball, a walk-in is accepted exactly when the name isn't the league's and holds no other place. They fill the place on the average entered and are listed that way, and one who is refused changes nothing. No entry takes anyone off that list, or changes the league. | night, journal |
| Once a night has had a step or its clock has run, it keeps its league, even if she saves another. No step, undo, change of speed, setting of the clock or dismissed notice changes that league. | journal |
| Her edits replace a readable saved league exactly when no other tab has saved it since she began them. | saved_league |
| A place counts for its holder's average, or an absentee's less 10 pins. The pair's lower total gets 80% of the difference, rounded down, which never makes it the favorite. | lineup, handicap, pair |
| Game two's handicap goes by the same rule, with everyone who has come in back in their own places. Whoever is still away keeps the substitute or absentee score. | handicap, pair |
| Exactly those who haven't come are listed as missing, and can arrive late once their pair has started. | step_rules, pair |
| A late bowler catches up exactly when it's the third frame or earlier, no substitute has the place, and the team hasn't forfeited. No other place changes. | step_rules, pair |
| A correction is accepted exactly when the pair has started, the place holds its own bowler, and it leaves two legal lineups or a forfeit. The place takes its absentee score, and the bowler is missing and can arrive late. No other place, forfeit or first ball changes, and no other step takes anyone out of a game that's under way. | step_rules, pair |
| A breakdown is accepted exactly when the pair is neither held nor started, the clock reads ten to league time or later, and, on her league, it has run. A repair is accepted exactly when the pair is held. A breakdown stops the pair's clock and countdown, which go on from there after the repair. No time is lost before ten to league time. A clock that isn't held keeps pace with the house clock. | journal, step_rules, pair_clock, schedule |
| A step or an undo leaves every other pair and the house clock untouched, and one that's refused changes nothing. | night, journal |
| An undo puts its pair back as it was before its latest step. It's refused only if there's no step, or it would bring back a substitute who is on another pair, on any average. Any step can be undone at once. | night, journal |
| A pair's list of steps, which the sentences are made from, always leads to the pair as it stands. | night |
| Each entry of a saved journal, even one written by hand, is played by these rules or changes nothing. | journal |
| After a damaged save, the pairs to check are exactly those with an entry that the rules refuse and whose notice she hasn't dismissed. Dismissing leaves none to check, and changes neither the entries nor the clock. | journal |
| A first ball has the time of its step, and is marked as missed ("by 6:45") exactly when it was recorded that way. On her league, one recorded before Start the clock moves to the time that she starts it. | step_rules, pair |
| Each pair's next check and time left go by its own clock, on which practice ends at ten minutes and grace at fifteen. The check is never "Sub or forfeit" until grace is over. | schedule |
| The check is never "First ball" while a team that hasn't forfeited isn't legal, nor before grace is over while that team has an empty place. | schedule |
| The one function that turns a pair's deadline into a time of day is never called for a pair that's held or has started. | guidance |
| The most urgent pair has the least time left, of those that are neither held nor started. A tie goes to the lower lanes. | schedule |
| On her league, a clock that hasn't run starts exactly when the device's time is within an hour of league time. It then reads that time, and each earlier entry is kept and given that time. | house_clock, journal |
| Within an hour of league time, a clock is found to be behind if it reads more than a minute earlier than the device's, and never if it reads less than a minute earlier. The figure is right to within a second. At other times it's never found to be behind. | house_clock |
| If the clock is found to be behind, Put it right sets it to the device's time, in real time, and marks the night as begun by Start the clock. Otherwise it does nothing. It changes no step, never puts the clock back, and takes no practice or grace from a pair that's held. | journal |
| The house clock runs at the chosen speed until three and a half hours after league time, by the device's clock. Changing its speed never makes it jump. | house_clock |
| If the device's clock is put back, the house clock is set to go on from the latest saved step or the time last seen on it, and is put no further ahead than that. | house_clock, journal |
| A change of speed needs a yes exactly when it takes a night that's marked as begun by Start the clock from Pause or Real time to 10× or 60×. Without one, nothing changes. | journal |
| No control gets around that rule for changing speed, and the yes always comes from a dialog. | app |
| No control records a forfeit unless it has found that pair's grace period to be over, or got a yes in a dialog. None records a correction without a yes, and New night clears nothing without one. | app |

Where the proofs stop:

- They take three things on trust: whether two names are the same, whether a name is the league's,
  and whether the clock has run. So it's only tested that case is ignored in names, that a bowler
  with a bye can walk in, and that the clock can't be started twice. Names that differ by an inner
  space or a kind of apostrophe count as different people.
- They leave out a pair's clock so far off that it would overflow. An entry moves it by less than
  four hours, so no journal that a browser can hold gets there. Nothing else can make recording or
  replaying panic.
- The last two rows rest on Stet's experimental model of a page. It's only tested that the yes was
  to the right question, and that grace was judged by the right time and the newest save.
- That the arrival dialog sends only arrivals, which the last row relies on, is checked on every
  call. The ranges of the numbers in a saved journal are checked as it's read.
- That her league is within its limits, and has no name, team or lanes twice, is checked whenever
  it's made or read, and the proofs go on from there. That the invented league's names differ is
  tested.

These are only tested:

- That each control saves the entry that it names, with the right pair and time. That's tried for
  every pair and place.
- Changing a late arrival's name or frame, which takes several entries, and that a frame saves its
  first ball as a missed one.
- Which names offer a correction, and that its question goes when another tab has settled it.
- That Start the clock and Real time go by the device's time in its own zone, and that the mark of a
  real night lasts until New night.
- That the notice of a clock that's behind comes at exactly a minute, keeps up while the clock is
  paused, and is given only for her league's clock, once it has run.
- That on her league a pair is charged only for the time that its lanes were working, by the
  device's clock, so long as a clock that's behind is put right before the repair.
- That a night takes its copy of the saved league as it begins, and that a rehearsal doesn't.
- The League screen: reading a paste, naming what's wrong, suggesting a match and asking before she
  leaves. Also that a sound league is accepted.
- That an unreadable save gives a fresh night or no league, with a notice, and how long each stays.
- All that the page shows. That includes showing both games' handicaps, which are worked out afresh
  from the lineups and never stored, and are read back for generated lineups.
- The words of the sentences and the advice, with their deadlines and "by", and who is in each
  lineup when the night begins.
- That a double tap saves what a single one does.
- That a tab which has missed another's saves refuses a step, an undo, Dismiss, Put it right or
  Rehearse at 10×, and catches up.
- That the page notices a device's clock that was put back. If it was closed then, it may lose the
  time since the last step.
- Saving, two tabs at once, the rehearsal, and the fit on phones, tablets and paper.

A crash of the browser, and a device's clock that's put back while the page is open, were tried only
by hand. If two tabs save within a few milliseconds of each other, one step may be lost.

Nights that earlier versions saved still open. An earlier version can't read a night that has had a
missed first ball, a walk-in, an early start or a correction, and may take a night of her league for
the invented one's. It passes over a walk-in who was entered again.

## Where the brief left a choice

- A pair may start during a breakdown, which that ends.
- The substitutes are shared by the whole house.
- A forfeit before the grace period ends needs the team to concede. A forfeit is lifted if the team
  becomes legal before the first ball.
- Choosing a frame for a pair that could have started also records its first ball. Wrong person and
  They haven't started take that back, unless another tab has taken a step on the pair meanwhile.
- Each lineup check falls due 45 seconds after its roll call. The first ball is due a minute after
  there's nothing more to wait for.
- The invented league, in site/src/invented.stet, always begins with the same four bowlers missing.
- A clock that hasn't run stands at ten to league time, and on the invented league a breakdown can
  be recorded on it. One that an earlier version saved that way on her league stays. Its real time
  wasn't saved, so it counts from the start, or from ten to league time if she starts early.
- Walk-ins don't count toward the 20 substitutes.
- Removing a team removes its match, and renaming one keeps it. A saved league can be changed, but
  not deleted.
- A paste goes by teams' names, ignoring case, and a team's rows needn't be together. Blank rows
  count in a row's number, and empty cells at the end of a row are ignored.
- Save is refused while the paste box holds rows that haven't been used.
- The notice of an unreadable league stays until she dismisses it or saves a league. New night
  doesn't clear it, since that night is the invented league's.

## Stet's parts

It uses the look, icons, dialog, menus, toasts and extra/data_table. It leaves these:

- **extra/undo** can't show its earlier steps, which the transcript needs, or look at one before
  restoring it, which the substitutes need.
- **extra/data_table** draws the start sheet, but not the board or the lineups, which are lists of
  large buttons with no headings. Its grid checks each cell as it's edited, and the League screen
  has to keep whatever she types until she saves.
- **toasts** give a refusal's reason, but not the notices of a damaged save or a clock that's
  behind. Those have to outlast a reload, go when another tab settles them, and cover no control.
- **tabs** would hide the clocks, and **shortcuts** would add little for someone walking the lanes
  with a tablet. Every control works by keyboard, and Escape closes a pair.
