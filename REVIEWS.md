# Reviews

## 2027-01-08, at e795e28

**No bug was found.** Seven cases that could hurt the secretary are below, for the owner to decide.

### What was tried

All of it was on the built page in Chromium, by mouse, emulated touch or script.

- The ticket's seven cases, at other times of day. Their sentences and handicaps were right.
- About 1,000 random absences, substitutes, forfeits, first balls, corrections, changed frames and
  undos over 20 nights, against a separate model of the rules. Handicaps, missing bowlers and who
  may start always agreed, and so did both games on the start sheet after a reload.
- Double taps on the board, the panel and the dialogs, at phone, tablet and laptop sizes.
- Two tabs, a night and a league cut short, a full device, and a league changed during a night.
- Pastes with a heading row, repeated rows, quotes, a byte order mark, bad averages and 10,000 rows.
- A league of 24 teams and 20 substitutes, with 11 pairs corrected, and its start sheet.

A browser crash and two saves in the same few milliseconds weren't tried.

### For the owner to decide

Each was seen, and follows a rule or a gap that README.md names. The worst is first, and the teams
are the ticket's Tuesday Fours.

1. **A second missed absence on one team leaves a wrong handicap.** Roll the first ball on 13–14,
   correct Di Evans, and then Cal Dunn. Cal's is refused, with the reason. The start sheet goes on
   giving 36 pins with no word of Cal, though two absentee scores would give 28. Unless Di catches
   up, the only cure is undoing the first ball, which the ticket set out to spare her. A team that
   began with three meets this on its first correction. Should the team bowl on, or forfeit? This is
   README.md's open question.
2. **A walk-in's mistyped average can't be mended.** Send in Uma Vale for Ed Fox with 15 for 150,
   undo it, and enter her again. The name is refused as taken, so the secretary must misspell it or
   clear the night. Should a walk-in who holds no place be open to change?
3. **One stray tap on 10× costs her the real clock.** Mark Ed Fox absent before starting the clock,
   tap 10×, and then Real time. Nothing is asked, and Start the clock is gone. The page read 10:15
   at 10:20, and only New night, which loses the roll call, cures it. Should a dry run ask first
   once the night has steps?
4. **A device's clock that's put back and then put right uses up everyone's grace.** With 4:36 to
   league time, put it back an hour, and then restore it. The house clock ends an hour ahead, both
   pairs are over an hour late, and it can't be set. Should she be able to set it by the device
   again?
5. **A second space or another apostrophe lets one person hold two places.** The walk-in
   `Ann  Bell`, with two spaces, is accepted for Ed Fox, and the panel shows "Ann Bell" on both
   teams. `Pat O’Neil` is likewise accepted while `Pat O'Neil` bowls for the Badgers. Also, teams
   called "Misfits" and "The Misfits" can meet, and "44 pins for the Misfits" then fits either.
   Should such names count as the same?
6. **Start the clock moves a first ball that's already recorded.** Roll one before starting the
   clock, and the sheet gives ten to league time. Start the clock, and it gives that moment instead
   (10:15 became 10:20). Neither need be when the ball was thrown. Should it read "by 10:20"?
7. **The sheet doesn't flag a team that a correction left without a legal lineup.** Have the Misfits
   forfeit, roll the first ball, and correct Di Evans and Bo Chen. The sentence says that the Otters
   aren't legal, and their card offers a forfeit. But the advice doesn't say so, and the sheet gives
   only their absentee scores and "The Misfits forfeit." Should those two say it as well?

## 2027-01-08, a second review, at b6f9ff6

**One minor bug was found,** which takes two tabs. Five more cases for the owner follow it. The
teams are the ticket's Tuesday Fours, with league time 7:15.

### The bug

**Wrong person leaves the first ball recorded, if another tab has started the clock meanwhile.**

- **Input:** At 7:05, on a new night whose clock hasn't run, mark Ed Fox absent. Tap him under
  "Someone just came in?", choose frame 2, and leave the dialog open. In a second tab, choose Start
  the clock. In the first, choose Wrong person.
- **The right answer:** Lanes 13–14 go back to Roll call, as they do if the second tab does nothing
  or takes a step on 21–22. Only the mistaken frame recorded that first ball, the second tab took
  no step on the pair, and the project's tests say that the wrong name "leaves no trace".
- **What it did:** It took back the arrival alone, with no warning. The line reads "13–14 Bowling by
  7:05 start", so the pair has no countdown and Ed's place has no Sub menu. "They haven’t started"
  had also gone from the dialog. Undo first ball mends it, if she notices.

### What was tried

All of it was on the built page in Chromium, with the device's time set by script. No other browser,
real touch screen or screen reader was tried.

- Six kills of the browser, from 0.1 to 7 seconds after a step or New night. Nothing was lost, and
  no cleared night came back. With storage blocked, the page works and says that it can't save.
- Two tabs saving at once. At the same instant, one step was lost or refused each time, as README.md
  warns. None was lost at 5, 20 or 100 ms apart.
- About 1,100 random turns of waiting, checks, absences, breakdowns, repairs, first balls and undos
  over 25 nights, with early and late starts, against a separate model of the clocks. Every check,
  countdown, deadline and accent agreed.
- 40 rounds of pastes, renames, removals and changed lanes on the League screen. The 33 saves each
  gave the sheet that the screen showed, and the rest were rightly refused for having no match.
- Enter and Escape on the panel and the dialogs, a held Enter on Undo, double taps in the Sub menu,
  and quick taps on neighboring names.
- Five time zones, odd names and averages for a walk-in, and a rehearsal with a reload.
- Twelve pairs on a phone and a tablet, and printed over two pages from light and dark mode. With
  1,000 steps in that night, a step took about 30 ms.

### For the owner to decide

Each was seen, and breaks no rule of README.md. The worst is first.

1. **One tap on Pause makes a real night's times wrong.** Start the clock at 7:05, mark Ed Fox
   absent, finish both checks, and pause for six minutes. Nothing is asked. At 7:21 the page reads
   7:15 and says "Wait until 7:20", and a first ball goes on the sheet as 7:15. Nothing says that the
   clock is behind, and only running it fast catches it up. Should Pause ask, as 10× does?
2. **Start the clock wipes out a breakdown's time.** Record one on 13–14 at 7:05, remember to start
   the clock at 7:13, and record the repair at 7:15. The sheet says "Held for 2:02", and practice
   ends at 7:17:02, so the pair loses eight of its ten minutes. Should recording a breakdown offer
   to start the clock?
3. **Last week's absences can become tonight's.** Mark Ed Fox absent, never start the clock, and come
   back a week later. A night whose clock ran would say that the house has closed, but this one
   offers Start the clock. The advice then says "Everyone begins as here", while Ed is absent and
   the handicap is 52 pins, not 44. Should steps from another day bring a notice?
4. **Two undos can cost a pair its breakdown for good.** Hold 13–14 for six minutes, record the
   repair, and undo both. Nothing is asked, the line goes from 0:59 left to 5:03 over, and there's
   no Redo. Should undoing a long breakdown ask first?
5. **A correction's sentence can be out of sight.** In a window of 1366 by 650 or 1024 by 700, choose
   Not here. The sentence is below the window's edge, and the page doesn't scroll to it, whereas a
   late arrival's is in the dialog. Should it be brought into view?
