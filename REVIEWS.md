# Reviews

## 2027-01-08, at e795e28

**No bug was found.** Seven cases that could hurt the secretary are below, for the owner to decide.

### What was tried

All of it was on the built page in Chromium, by mouse, emulated touch or script.

- The ticket's seven cases, at other times of day. Their sentences and handicaps were right.
- About 1,000 random absences, substitutes, forfeits, first balls, corrections, changed frames and
  undos over 20 nights, against a separate model of the rules. Handicaps, missing bowlers and who
  may start always agreed, and so did both games on the start sheet after a reload.
- Double taps on the board, the panel and the dialogs, at phone, tablet and laptop sizes.
- Two tabs, a night and a league cut short, a full device, and a league changed during a night.
- Pastes with a heading row, repeated rows, quotes, a byte order mark, bad averages and 10,000 rows.
- A league of 24 teams and 20 substitutes, with 11 pairs corrected, and its start sheet.

A browser crash and two saves in the same few milliseconds weren't tried.

### For the owner to decide

Each was seen, and follows a rule or a gap that README.md names. The worst is first, and the teams
are the ticket's Tuesday Fours.

1. **A second missed absence on one team leaves a wrong handicap.** Roll the first ball on 13–14,
   correct Di Evans, and then Cal Dunn. Cal's is refused, with the reason. The start sheet goes on
   giving 36 pins with no word of Cal, though two absentee scores would give 28. Unless Di catches
   up, the only cure is undoing the first ball, which the ticket set out to spare her. A team that
   began with three meets this on its first correction. Should the team bowl on, or forfeit? This is
   README.md's open question.
2. **A walk-in's mistyped average can't be mended.** Send in Uma Vale for Ed Fox with 15 for 150,
   undo it, and enter her again. The name is refused as taken, so the secretary must misspell it or
   clear the night. Should a walk-in who holds no place be open to change?
3. **One stray tap on 10× costs her the real clock.** Mark Ed Fox absent before starting the clock,
   tap 10×, and then Real time. Nothing is asked, and Start the clock is gone. The page read 10:15
   at 10:20, and only New night, which loses the roll call, cures it. Should a dry run ask first
   once the night has steps?
4. **A device's clock that's put back and then put right uses up everyone's grace.** With 4:36 to
   league time, put it back an hour, and then restore it. The house clock ends an hour ahead, both
   pairs are over an hour late, and it can't be set. Should she be able to set it by the device
   again?
5. **A second space or another apostrophe lets one person hold two places.** The walk-in
   `Ann  Bell`, with two spaces, is accepted for Ed Fox, and the panel shows "Ann Bell" on both
   teams. `Pat O’Neil` is likewise accepted while `Pat O'Neil` bowls for the Badgers. Also, teams
   called "Misfits" and "The Misfits" can meet, and "44 pins for the Misfits" then fits either.
   Should such names count as the same?
6. **Start the clock moves a first ball that's already recorded.** Roll one before starting the
   clock, and the sheet gives ten to league time. Start the clock, and it gives that moment instead
   (10:15 became 10:20). Neither need be when the ball was thrown. Should it read "by 10:20"?
7. **The sheet doesn't flag a team that a correction left without a legal lineup.** Have the Misfits
   forfeit, roll the first ball, and correct Di Evans and Bo Chen. The sentence says that the Otters
   aren't legal, and their card offers a forfeit. But the advice doesn't say so, and the sheet gives
   only their absentee scores and "The Misfits forfeit." Should those two say it as well?
