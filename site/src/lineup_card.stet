// One team's places, where the roll is called and substitutes are sent in.
import widgets/dialog
import widgets/menus
import ./desk
import ./guidance
import ./handicap { Side }
import ./lineup { Holder, Place, absentee_score }
import ./pair { Pair, Spot }
import ./pin { Pin }
import ./schedule { is_grace_over }
import ./selection
import ./walk_in { WalkInDialog }
import ./wording { after_the }

pub view LineupCard(pair: Pair, side: Side) {
  lineup = pair.lineup(side)

  <section class="lineup {side.name}" aria-label={lineup.team}>
    <header>
      <h3>{lineup.team}</h3>
      <span class="standing" class.amiss={not lineup.is_legal()}>{guidance.standing(lineup)}</span>
    </header>
    <ol>
      for position, place in lineup.places key position {
        <PlaceRow pair={pair} spot={Spot { side, position }} place={place}/>
      }
    </ol>
    <footer>
      if lineup.is_unsettled() {
        <ForfeitButton pair={pair} side={side}/>
      }
      <span class="total">"Total " <b>"{lineup.total()}"</b></span>
    </footer>
  </section>
}

view PlaceRow(pair: Pair, spot: Spot, place: Place) {
  <li>
    if pair.has_started() and place.is_missing() {
      <button
        class="plain who"
        aria-label="Mark {place.regular.name} here"
        on.click={selection.greet(pair.number, spot)}
      >
        <Who place={place}/>
      </button>
    } else if pair.has_started() and place.holder == :bowler {
      <CorrectionButton key={place.regular.name} pair={pair} spot={spot} place={place}/>
    } else if pair.has_started() {
      <div class="who"><Who place={place}/></div>
    } else {
      <RollCallButton pair={pair} spot={spot} place={place}/>
      if place.is_missing() {
        <SubstituteMenu pair={pair} spot={spot} place={place}/>
      }
    }
    <span class="counts-for">"{place.pins()}"</span>
  </li>
}

// The second half of a double tap is ignored, since it would reverse the first.
view RollCallButton(pair: Pair, spot: Spot, place: Place) {
  (word, holder) = if place.is_missing() {
    ("here", Holder.bowler)
  } else {
    ("absent", Holder.absentee)
  }

  <button
    class="plain who"
    aria-label="Mark {place.regular.name} {word}"
    on.click={if event.click_count != 2 { desk.take_step(pair.number, :fill(spot, holder)) }}
  >
    <Who place={place}/>
  </button>
}

view CorrectionButton(pair: Pair, spot: Spot, place: Place) {
  var is_asking = false

  // A task stops with its view, so the question goes if another tab takes this bowler out of the
  // game.
  task ask {
    run while @is_asking

    if await dialog.confirm(
      "Is {place.regular.name} missing?",
      detail: "The place would take an absentee score of {absentee_score(place.regular)} "
        + "for the whole of game one.",
      accept: "Not here",
      decline: "Cancel",
    ) {
      desk.take_step(pair.number, :not_here(spot))
    }

    @is_asking = false
  }

  <button class="plain who" aria-label="Correct {place.regular.name}" on.click={@is_asking = true}>
    <Who place={place}/>
  </button>
}

view Who(place: Place) {
  <Pin holder={place.holder}/>
  <span class="holder">
    match place.holder {
      :bowler => <b>{place.regular.name}</b>
      :substitute(substitute) => {
        <b>"{substitute.name} "</b>
        <small>
          "for {place.regular.name}" if place.is_sitting_out { " until game two" }
        </small>
      }
      :absentee => {
        <span>"{place.regular.name} "</span>
        <small>
          if place.is_sitting_out { "absentee until game two" } else { "absentee score" }
        </small>
      }
    }
  </span>
}

view SubstituteMenu(pair: Pair, spot: Spot, place: Place) {
  var has_walk_in = false

  <menus.Menu class="small" aria-label="Sub for {place.regular.name}">
    view label() { "Sub" }
    for substitute in desk.night.substitutes key substitute.name {
      busy_on = desk.night.find(substitute)
      <menus.MenuItem
        disabled={busy_on is not none}
        on.click={desk.take_step(pair.number, :fill(spot, :substitute(substitute)))}
      >
        "{substitute.name}, {substitute.average}"
        if busy_on is some(number) { " (on lanes {desk.lanes(number)})" }
      </menus.MenuItem>
    }
    <menus.MenuItem on.click={@has_walk_in = true}>"Someone else"</menus.MenuItem>
    if place.holder is :substitute(_) {
      <menus.MenuItem on.click={desk.take_step(pair.number, :fill(spot, :absentee))}>
        "No substitute"
      </menus.MenuItem>
    }
  </menus.Menu>
  if @has_walk_in {
    <WalkInDialog pair={pair} spot={spot} on.close={@has_walk_in = false}/>
  }
}

view ForfeitButton(pair: Pair, side: Side) {
  action record_forfeit() {
    skip if running

    if not is_grace_over(pair, desk.now) {
      question = "Do the {after_the(pair.lineup(side).team)} concede?"
      detail = guidance.before_conceding(pair, desk.now, desk.league)
      if not await dialog.confirm(
        question,
        detail: detail,
        accept: "They concede",
        decline: if pair.has_started() { "Cancel" } else { "Keep waiting" },
      ) {
        return
      }
    }

    desk.take_step(pair.number, :forfeit(side))
  }

  <button class="small" on.click={record_forfeit()}>"Record a forfeit"</button>
}
