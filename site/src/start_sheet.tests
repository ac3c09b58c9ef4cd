import test_tabs { css, open_tab }
import ./helpers { open_lanes, pass_minutes, substitute }

test "the start sheet has each pair's totals, time, handicap and exceptions" with test_tabs {
  tab = open_tab("/")
  open_lanes(tab, "3–4")
  substitute(tab, "Dot Kowalski", "June Abara, 119")
  tab.click("Lane breakdown")
  pass_minutes(tab, 16)
  tab.click("Roll the first ball")
  pass_minutes(tab, 1)
  open_lanes(tab, "7–8")
  for target in ["Record a forfeit", "Walt Nakamura came in", "Frame 8", "Done", "Start sheet"] {
    tab.click(target)
  }

  expect tab.texts(css("tbody td")).chunks(5).map(cells => cells.join(" | ")) == [
    "1–2 | Alley Cats 656 v Split Ends 623 | Not yet | 26 pins for the Split Ends | ",
    "3–4 | Gutter Queens 600 v Pin Pushers 642 | 6:36 | 33 pins for the Gutter Queens | June Abara (119) for Dot Kowalski. Held for 16:00.",
    "5–6 | Spare Parts 632 v Holy Rollers 689 | Not yet | 45 pins for the Spare Parts | ",
    "7–8 | Night Owls 630 v Turkey Hunters 658 | Not yet | 22 pins for the Night Owls | Turkey Hunters forfeit. Absentee 176 for Ray Ortiz. Absentee 138 for Lena Ortiz.",
    "9–10 | Lane Rangers 649 v Lucky Strikes 649 | Not yet | zero | ",
    "11–12 | King Pins 725 v Slow Hooks 608 | 6:37 | 93 pins for the Slow Hooks | Absentee 172 for Walt Nakamura. Game two: 85 pins for the Slow Hooks.",
  ]
  tab.click("Close")
  expect tab.count(css("dialog")) == 0
}
