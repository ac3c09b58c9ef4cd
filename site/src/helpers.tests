import json
import tasks
import test_tabs { BrowserTab, css, open_blank_tab, open_tab, wait }
import time
import ./handicap { Side }
import ./invented { invented_league, not_signed_in, team }
import ./journal { Entry, Journal }
import ./league { Lanes, League, Match, PairNumber, Substitute }
import ./lineup { Holder }
import ./pair { Pair, Spot, Step }
import ./saved_league { SavedLeague }

pub const tuesday_fours = League {
  name: "Tuesday Fours",
  house: "Maple Bowl",
  time: 19 * 60 + 15,
  teams: [
    team("Otters", [("Ann Bell", 150), ("Bo Chen", 160), ("Cal Dunn", 170), ("Di Evans", 180)]),
    team("The Misfits", [("Ed Fox", 140), ("Fay Gill", 145), ("Gil Hart", 155), ("Hana Ito", 165)]),
    team("Comets", [("Ian Joy", 200), ("Jo King", 190), ("Kit Lam", 185), ("Lee Moy", 175)]),
    team("Badgers", [("Mo Nash", 120), ("Nan Orr", 130), ("Oz Pike", 135), ("Pat Roy", 125)]),
    team("Herons", [("Quin Sims", 151), ("Rae Todd", 152), ("Sam Usher", 153), ("Tia Voss", 154)]),
  ],
  substitutes: [Substitute { name: "Zoe Park", average: 172 }],
  matches: [
    Match { lanes: Lanes { odd: 13 }, left: 0, right: 1 },
    Match { lanes: Lanes { odd: 21 }, left: 2, right: 3 },
  ],
}

// A league's people, as she would paste them.
pub fn rows_of(league: League, separator: Str = ", ") -> List<Text> {
  regulars = league.teams.flat_map(
    it => it.bowlers.map(bowler => "{it.name}|{bowler.name}|{bowler.average}")
  )
  substitutes = league.substitutes.map(it => "Sub|{it.name}|{it.average}")
  (regulars + substitutes).map(row => row.replace("|", separator))
}

// Thirty wide letters, with nowhere to break a line.
pub fn long_name(start: Str) -> Text { start + "W".repeat(30 - start.size) }

// A league at every limit, whose last match is on lanes 99–100 if it has all twelve.
pub fn largest_league(match_count: Int) -> League {
  League {
    name: long_name("League"),
    house: long_name("House"),
    time: 22 * 60,
    teams: List.filled_by(24, i => team(long_name("Team{i}"), [
      (long_name("A{i}"), 300),
      (long_name("B{i}"), 300),
      (long_name("C{i}"), 300),
      (long_name("D{i}"), 300 * (i % 2)),
    ])),
    substitutes: List.filled_by(20, i => Substitute { name: long_name("S{i}"), average: 300 }),
    matches: List.filled_by(match_count, i => Match {
      lanes: Lanes { odd: 77 + 2 * i },
      left: 2 * i,
      right: 2 * i + 1,
    }),
  }
}

// The places of some of the invented league's bowlers, on pair 1,
pub const dot = Spot { side: :left, position: 1 }
pub const abe = Spot { side: :right, position: 0 }

// on pair 3,
pub const edie = Spot { side: :left, position: 0 }
pub const omar = Spot { side: :left, position: 1 }
pub const fran = Spot { side: :right, position: 0 }
pub const ray = Spot { side: :right, position: 1 }
pub const lena = Spot { side: :right, position: 2 }

// and on pair 5.
pub const walt = Spot { side: :right, position: 3 }

// One of the invented league's pairs, with both checks done. Unless others are named as missing,
// pair 0 is at full strength, pair 1 lacks Dot, and pair 3 has no legal lineup.
pub fn practicing(number: PairNumber, missing: [Text] = not_signed_in) -> Pair {
  var pair = Pair(invented_league, number, missing)
  pair.apply(:finish_roll_call, 0)
  pair.apply(:begin_practice, 0)
  pair
}

// A generated substitute is a stranger, whom a night refuses. So a test draws one of these beside
// each, which most often puts one of the invented league's four in their stead.
pub type Pick = first | second | third | fourth | stranger

fn Pick.holder(self, drawn: Holder) -> Holder {
  :substitute(stranger) = drawn else return drawn
  :substitute(invented_league.substitutes.get(Int(self)) else stranger)
}

pub fn Pick.step(self, drawn: Step) -> Step {
  if drawn is :fill(spot, holder) { :fill(spot, @holder(holder)) } else { drawn }
}

pub fn Pick.entry(self, drawn: Entry) -> Entry {
  if drawn.act is :step(step) { Entry { ..drawn, act: :step(@step(step)) } } else { drawn }
}

// Steps that fill all eight places and start the pair, so long as any that's refused is passed
// over, as a forfeit by a legal team is.
pub fn fill_and_start(holders: [(Holder, Pick); 8]) -> List<Step> {
  var steps = List<Step>()
  for i, (holder, pick) in holders {
    spot = Spot { side: if i < 4 { :left } else { :right }, position: i % 4 }
    steps.push(:fill(spot, pick.holder(holder)))
  }

  steps.extend([:forfeit(:left), :forfeit(:right), :start])
  steps
}

pub fn step_entry(number: PairNumber, step: Step, minute: Int = 0) -> Entry {
  Entry { number, at: 60 * minute, act: :step(step) }
}

pub type Turnout = full | one_short | illegal | forfeited

pub fn turn_out(edit pair: Pair, side: Side, turnout: Turnout) {
  if turnout == :full { return }
  pair.apply(:fill(Spot { side, position: 0 }, :absentee), 0)
  if turnout == :one_short { return }
  pair.apply(:fill(Spot { side, position: 1 }, :absentee), 0)
  if turnout == :forfeited { pair.apply(:forfeit(side), 0) }
}

// This is spelled out apart from the page's own, so that a change there is noticed.
const night_key = "league-night"

pub fn stored_night(tab: BrowserTab) -> Text? { tab.stored(:unsent, night_key) }

pub fn saved_text(tab: BrowserTab) -> Text { stored_night(tab) else panic("nothing is saved") }

pub fn saved_journal(tab: BrowserTab) -> Journal { json.decode<Journal>(saved_text(tab)) }

// Saves a night, as another tab would. A tab that's frozen doesn't hear of that.
pub fn store_night(tab: BrowserTab, saved: Str?, is_heard: Bool = true) {
  tab.store(:unsent, night_key, saved, is_heard: is_heard)
}

// Saves a night where the page's earlier versions did.
pub fn store_earlier_night(tab: BrowserTab, saved: Str, is_heard: Bool = true) {
  tab.store(:local, night_key, saved, is_heard: is_heard)
}

pub fn open_saved(saved: Str) -> BrowserTab {
  tab = open_tab("/")
  store_night(tab, saved, is_heard: false)
  tab.reload()
  tab
}

// Saves a league, as another tab would.
pub fn store_league(tab: BrowserTab, league: League, is_heard: Bool = true) {
  tab.store(:unsent, "league", json.encode(SavedLeague { league, saves: 1 }), is_heard: is_heard)
}

pub fn open_league(league: League) -> BrowserTab {
  tab = open_tab("/")
  store_league(tab, league)
  tab
}

// Opens the Tuesday Fours when it's this time of day in UTC.
pub fn open_at(utc: Str, zone: Str = "UTC") -> BrowserTab {
  _ = tasks.sleep((time.parse("2027-03-02T{utc}Z") else panic("that isn't a time")) - Clock.now())
  tab = open_blank_tab()
  tab.set_time_zone(zone)
  tab.visit("/")
  store_league(tab, tuesday_fours)
  tab
}

pub const tuesday_lines: List<Text> = ["13–14 Roll call 1:00 left", "21–22 Roll call 2:00 left"]

pub fn wall_clock(tab: BrowserTab) -> Text { text(tab, ".wall-clock strong") }

pub fn handicap_on(tab: BrowserTab, lanes: Str) -> Text {
  open_lanes(tab, lanes)
  text(tab, ".handicap b")
}

pub fn mark_absent(tab: BrowserTab, lanes: Str, name: Str) {
  open_lanes(tab, lanes)
  tab.click("Mark {name} absent")
}

// The large type on each line of the board.
pub fn lines(tab: BrowserTab) -> List<Text> {
  lanes = tab.texts(css(".line .lanes"))
  checks = tab.texts(css(".line .check"))
  times = tab.texts(css(".line .time"))
  List.filled_by(lanes.size, i => "{lanes[i]} {checks[i]} {times[i]}")
}

pub type InventedPair = Int where 0 <= it < 6

// The lanes of one of the invented league's pairs.
pub fn invented_lanes(number: Int) -> Text { "{2 * number + 1}–{2 * number + 2}" }

pub fn urgent_lanes(tab: BrowserTab) -> List<Text> { tab.texts(css(".urgent .lanes")) }

// The text of the one element that matches.
pub fn text(tab: BrowserTab, selector: Str) -> Text {
  [found] = tab.texts(css(selector)) else panic("there isn't just one {selector}")
  found
}

pub fn open_lanes(tab: BrowserTab, lanes: Str) { tab.click(css(".line .lanes", text: lanes)) }

pub fn send_to_practice(tab: BrowserTab, lanes: Str) {
  open_lanes(tab, lanes)
  tab.click("Roll call done")
  tab.click("Lineups checked")
}

// Moves the house clock on, and leaves it paused.
pub fn pass_minutes(tab: BrowserTab, minutes: Int) {
  tab.click("60×")
  wait(1s * minutes)
  tab.click("Pause")
}

pub fn pass_seconds(tab: BrowserTab, seconds: Int) {
  tab.click("10×")
  wait(100ms * seconds)
  tab.click("Pause")
}

pub fn substitute(tab: BrowserTab, missing: Str, choice: Str) {
  tab.click("Sub for {missing}")
  tab.click(choice)
}

pub fn walk_in(tab: BrowserTab, missing: Str, name: Str, average: Str) {
  substitute(tab, missing, "Someone else")
  tab.type("Name", name)
  tab.type("Average", average)
  tab.click("Send in")
}

pub fn arrive(tab: BrowserTab, name: Str, frame: Int) {
  for target in ["{name} came in", "Frame {frame}", "Done"] { tab.click(target) }
}

pub fn house_rule(tab: BrowserTab, title: Str) -> Text {
  tab.click("House rules")
  at = tab.texts(css("dt")).find(title) else panic("there's no rule called {title}")
  words = tab.texts(css("dd"))[at]
  tab.click("Close")
  words
}

// The cells of each row of the start sheet. A phone leaves out those that are empty.
pub fn sheet_cells(tab: BrowserTab) -> List<List<Text>> {
  tab.click("Start sheet")
  row_count = tab.count(css("tbody tr"))
  rows = List.filled_by(row_count, i => tab.texts(css("tbody tr:nth-child({i + 1}) td")))
  tab.click("Close")
  rows
}

// A pair's first ball, handicap and notes, from the start sheet.
pub fn sheet_row(tab: BrowserTab, number: Int) -> Text { sheet_cells(tab)[number][2..].join(" | ") }

pub fn new_night(tab: BrowserTab) {
  for target in ["New night", "Clear this night"] { tab.click(target) }
}
