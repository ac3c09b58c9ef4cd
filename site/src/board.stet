// One line for each pair. They stay in lane order, so that none moves as it's about to be tapped.
import ./desk
import ./guidance
import ./house_rules { grace_end }
import ./pair { Pair }
import ./pin { Pin }
import ./schedule
import ./selection
import ./wording { start_time }

pub view Board() {
  <ol class="board" class.compact={selection.opened is not none} aria-label="Pairs of lanes">
    for pair in desk.night.pairs key pair.number {
      <li><Line pair={pair}/></li>
    }
  </ol>
}

view Line(pair: Pair) {
  live due = schedule.next_check(pair, desk.now)
  live is_urgent = desk.most_urgent == pair.number
  live note = guidance.lineup_note(pair)

  <button
    id="line-{pair.number}"
    class="plain line"
    class.urgent={@is_urgent}
    class.held={pair.clock.is_held()}
    class.amiss={@note.is_amiss}
    class.started={pair.has_started()}
    aria-expanded={selection.opened == pair.number}
    on.click={selection.open_pair(pair.number)}
  >
    <span class="sr-only">
      if @is_urgent { "Most urgent: lanes" } else { "Lanes" }
    </span>
    <span class="lanes" class.three-digits={pair.lanes.odd == 99}>{pair.lanes.label()}</span>
    <span class="check">{@due?.check.title else "Bowling"}</span>
    <span class="about">
      <span class="teams">"{pair.left.team} v {pair.right.team}"</span>
      <span class="note">{@note.words}</span>
    </span>
    <span class="pins">
      for i, place in pair.places() key i { <Pin holder={place.holder}/> }
    </span>
    <span class="time">
      if @due is some(due) {
        (figure, word) = guidance.time_remaining(due.remaining)
        "{figure} "
        <small>
          if pair.clock.is_held() { "{word}, held" } else { {word} }
        </small>
      } else if pair.stage is :started(ball) {
        "{start_time(ball, desk.league)} "
        <small>"start"</small>
      }
    </span>
    if not pair.has_started() { <Ball reading={pair.clock.read(desk.now)}/> }
  </button>
}

// A ball rolls along each line by that pair's clock, so one that was held is seen to be behind.
view Ball(reading: Int) {
  percent = F64(reading.clamp(0, grace_end)) * 100.0 / F64(grace_end)

  <span class="track"><span class="ball" style.left="{percent.round_to(1)}%"></span></span>
}
