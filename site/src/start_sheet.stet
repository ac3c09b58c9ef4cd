// Every pair's handicap and exceptions on one page, to print for the scoring desk.
import fields
import extra/data_table
import widgets/dialog
import ./amiss { Amiss }
import ./desk
import ./house_clock { stopwatch }
import ./league { League }
import ./lineup { Place }
import ./pair { Pair }
import ./wording { describe, start_time }

pub data SheetRow { lanes: Text, teams: Text, first_ball: Text, handicap: Text, notes: Text }
pub SheetRow is fields.Fields

pub view StartSheet(on.close) {
  live rows = desk.night.pairs.map(pair => row(pair, desk.now, desk.league))
  live columns = [
    data_table.column("lanes", "Lanes", sortable: false),
    data_table.column("teams", "Teams and totals", sortable: false, width: 330, cell_class: "wrap"),
    data_table.column("first_ball", "First ball", sortable: false),
    data_table.column("handicap", "Handicap", sortable: false, cell_class: "wrap"),
    data_table.column("notes", "Notes", sortable: false, cell_class: "wrap"),
  ]
  live table = data_table.table(@rows, it => it.lanes, @columns)

  <dialog.Dialog class="paper" aria-label="Start sheet" on.close={on.close()}>
    <header>
      <h2>"Start sheet: {desk.league.name}"</h2>
      <button on.click={Window.print()}>"Print"</button>
      <button class="primary" autofocus on.click={on.close()}>"Close"</button>
    </header>
    <data_table.Table table={@table} label="Start sheet"/>
  </dialog.Dialog>
}

fn row(pair: Pair, now: Int, league: League) -> SheetRow {
  SheetRow {
    lanes: pair.lanes.label(),
    teams: "{pair.left.team} {pair.left.total()} v {pair.right.team} {pair.right.total()}",
    first_ball: if pair.stage is :started(ball) { start_time(ball, league) } else { "Not yet" },
    handicap: describe(pair.handicap(), pair),
    notes: notes(pair, now).join(" "),
  }
}

fn notes(pair: Pair, now: Int) -> List<Text> {
  amiss = Amiss(pair)
  var found = amiss.forfeited.map(team => "{team} forfeit.")
  found.append(amiss.not_legal.map(team => "{team} aren’t legal."))
  found.append(pair.places().filter_map(place_note))
  if pair.next_game_handicap() != pair.handicap() {
    found.push("Game two: {describe(pair.next_game_handicap(), pair)}.")
  }

  lost = pair.clock.time_lost(now)
  if lost > 0 { found.push("Held for {stopwatch(lost)}.") }
  found
}

fn place_note(place: Place) -> Text? {
  match place.holder {
    :bowler => none
    :substitute(substitute) => "{substitute.name} ({place.pins()}) for {place.regular.name}."
    :absentee => "Absentee {place.pins()} for {place.regular.name}."
  }
}
