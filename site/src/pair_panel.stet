// Everything about one pair, beside the board.
import icons { Icon }
import ./desk
import ./house_rules { handicap_percent }
import ./league { PairNumber }
import ./lineup_card { LineupCard }
import ./pair { Pair, Step }
import ./read_aloud { Transcript }
import ./selection
import ./walk_through { WalkThrough }
import ./wording

pub view PairPanel(pair: Pair) {
  <section class="panel" aria-label="Lanes {pair.lanes.label()}" tabindex="-1">
    <header>
      <h2 id="panel-title" tabindex="-1">"Lanes {pair.lanes.label()}"</h2>
      <div class="tools"><BreakdownButton pair={pair}/><UndoButton number={pair.number}/></div>
      <button
        class="ghost icon close"
        aria-label="Back to the board"
        on.click={selection.close_pair()}
      >
        <Icon name={icons.x}/>
      </button>
    </header>
    <WalkThrough pair={pair}/>
    <div class="lineups">
      <LineupCard pair={pair} side={:left}/>
      <LineupCard pair={pair} side={:right}/>
    </div>
    <HandicapLine pair={pair}/>
    <Transcript history={desk.night.histories[pair.number]}/>
  </section>
}

view HandicapLine(pair: Pair) {
  <p class="handicap">
    <span>"Handicap: " <b>{wording.describe(pair.handicap(), pair)}</b> " "</span>
    <small>
      "{handicap_percent}% of the {(pair.left.total() - pair.right.total()).abs()} between them"
    </small>
  </p>
}

view BreakdownButton(pair: Pair) {
  if pair.clock.is_held() {
    <button class="primary" on.click={desk.take_step(pair.number, :resume)}>
      <Icon name={icons.play}/>"Lanes fixed"
    </button>
  } else if not pair.has_started() {
    <button on.click={desk.take_step(pair.number, :hold)}>
      <Icon name={icons.wrench}/>"Lane breakdown"
    </button>
  }
}

// The second half of a double tap is ignored, since nothing could bring that step back.
view UndoButton(number: PairNumber) {
  latest = desk.night.histories[number].last()?.step

  <button
    class="undo"
    disabled={latest is none}
    on.click={if event.click_count != 2 { desk.undo(number) }}
  >
    <Icon name={icons.undo_2}/>
    if latest is some(step) { "Undo {step_name(step)}" } else { "Undo" }
  </button>
}

table step_name(step: Step) -> Str {
  :fill(_, :bowler)        => "arrival"
  :fill(_, :substitute(_)) => "substitute"
  :fill(_, :absentee)      => "absence"
  :finish_roll_call        => "roll call"
  :begin_practice          => "lineup check"
  :forfeit(_)              => "forfeit"
  :hold                    => "breakdown"
  :resume                  => "repair"
  :start or :missed_start  => "first ball"
  :arrive_late(_, _)       => "late arrival"
  :not_here(_)             => "correction"
}
