// Someone rushes in: she taps the name, then the frame reached, and gets a sentence to read aloud.
import widgets/dialog
import ./desk
import ./journal { Act }
import ./lineup { Frame }
import ./pair { Pair, Spot, Step }
import ./pin { Pin }
import ./read_aloud { ReadAloud }
import ./selection

pub view StillToCome() {
  <section class="still-to-come" class.compact={selection.opened is not none}>
    <h2 class="eyebrow">"Someone just came in? Tap the name"</h2>
    if desk.night.pairs.all(pair => pair.missing().is_empty()) { <p>"Everyone is here."</p> }
    <ul>
      for pair in desk.night.pairs key pair.number {
        for spot in pair.missing() key pair.place(spot).regular.name {
          <li><Name pair={pair} spot={spot}/></li>
        }
      }
    </ul>
  </section>
}

view Name(pair: Pair, spot: Spot) {
  place = pair.place(spot)

  <button
    class="plain latecomer"
    aria-label="{place.regular.name} came in"
    on.click={selection.greet(pair.number, spot)}
  >
    <Pin holder={place.holder}/>
    <span>
      <b>{place.regular.name}</b>
      <small>"{pair.lineup(spot.side).team}, {pair.lanes.label()}"</small>
    </span>
  </button>
}

pub view ArrivalDialog(pair: Pair, spot: Spot) {
  // Teams don't always wait for the secretary, so a frame may be her first news that they've begun.
  // The dialog then records the first ball, and may take that back for as long as nothing else
  // has been done on the pair. To tell, it keeps the pair's acts as they stood after her choice.
  var acts_after_choice: List<Act>? = none

  live has_recorded_start = @acts_after_choice == desk.acts_on(pair.number)
  live latest = desk.night.histories[pair.number].last()
  live ruling = if @latest is some(change) and is_arrival(change.step, spot) {
    @latest
  } else {
    none
  }

  // Returns false if an undo is refused.
  fn take_back(keeps_start: Bool) -> Bool {
    if @ruling is none { return true }
    undoes_start = @has_recorded_start and not keeps_start
    desk.undo(pair.number) and (not undoes_start or desk.undo(pair.number))
  }

  // A second choice replaces the first.
  fn choose(arrival: Step) {
    require arrival is :fill(_, :bowler) | :arrive_late(_, _)

    if @ruling?.step == arrival { return }
    is_late = arrival is :arrive_late(_, _)
    keeps_start = is_late and @has_recorded_start
    if not take_back(keeps_start) { return }

    // Another tab may have marked this bowler here, and then the arrival will be refused.
    current = desk.night.pairs[pair.number]
    needs_start = is_late and not current.has_started() and current.place(spot).is_missing()
    if needs_start and not desk.take_step(pair.number, :missed_start) { return }
    desk.take_step(pair.number, arrival)
    @acts_after_choice = if keeps_start or needs_start { desk.acts_on(pair.number) } else { none }
  }

  name = pair.place(spot).regular.name

  <dialog.Dialog
    class="arrival"
    aria-label="Arrival of {name}"
    on.close={selection.finish_greeting()}
  >
    <hgroup>
      <h2>{name}</h2>
      <p>"{pair.lineup(spot.side).team}. Which frame have lanes {pair.lanes.label()} reached?"</p>
    </hgroup>
    <Frames
      pair={@ruling?.before else pair}
      spot={spot}
      chosen={@ruling?.step}
      may_be_early={@has_recorded_start or not pair.has_started()}
      on.choose={choose(value)}
    />
    <ReadAloud change={@ruling}/>
    <footer>
      if @ruling is none {
        <button on.click={selection.finish_greeting()}>"Cancel"</button>
      } else {
        <button on.click={if take_back(keeps_start: false) { selection.finish_greeting() }}>
          "Wrong person"
        </button>
        <button class="primary" on.click={selection.finish_greeting()}>"Done"</button>
      }
    </footer>
  </dialog.Dialog>
}

// `pair` is as it stood before this arrival.
view Frames(pair: Pair, spot: Spot, chosen: Step?, may_be_early: Bool, on.choose: Step) {
  may_be_bowling = pair.has_started() or pair.can_start()

  <div class="frames" role="group" aria-label="Frame reached">
    if may_be_early {
      <button
        class="early"
        aria-pressed={chosen == :fill(spot, :bowler)}
        on.click={on.choose(:fill(spot, :bowler))}
      >
        "They haven’t started"
      </button>
    }
    for frame in 1..=10 {
      arrival = Step.arrive_late(spot, Frame(frame))
      <button
        class="frame"
        aria-label="Frame {frame}"
        aria-pressed={chosen == arrival}
        disabled={not may_be_bowling}
        on.click={on.choose(arrival)}
      >
        "{frame}"
      </button>
    }
  </div>
  if not may_be_bowling {
    <p class="hint">"They can’t have started without two legal lineups or a forfeit."</p>
  } else if may_be_early {
    <p class="hint">"Choosing a frame also records this pair’s first ball."</p>
  }
}

fn is_arrival(step: Step, spot: Spot) -> Bool {
  step is :fill(filled, :bowler) | :arrive_late(filled, _) and filled == spot
}
