// One line above the board, which says how the night stands or gives the rehearsal's next cue.
import widgets/dialog
import ./desk
import ./guidance
import ./house_clock { closing_time }
import ./league_screen { LeagueScreen }
import ./rehearsal
import ./rule_book { RuleBook }
import ./selection
import ./start_sheet { StartSheet }

pub view Prompter() {
  var shows_league = false
  var shows_rules = false
  var shows_sheet = false

  live has_closed = desk.now == closing_time
  live cue = if desk.is_rehearsal and not @has_closed {
    rehearsal.cue(desk.night, desk.now)
  } else {
    none
  }

  <div class="prompter">
    <p class="prompt" class.cue={@cue is not none} role="status">
      if desk.is_rehearsal { <span class="eyebrow">"Rehearsal "</span> }
      <span class="words">
        if @has_closed {
          "The house has closed. Choose New night to begin again."
        } else {
          {@cue else guidance.overview(desk.night)}
        }
      </span>
    </p>
    <div class="buttons">
      if desk.state.may_start_clock() {
        <button class="primary" on.click={if desk.start_clock() { selection.open_most_urgent() }}>
          "Start the clock"
        </button>
      }
      if desk.state.may_rehearse() {
        <button on.click={if desk.rehearse() { selection.open_most_urgent() }}>
          "Rehearse at 10×"
        </button>
      }
      <button
        class="ghost"
        on.click={
          desk.catch_up()
          @shows_league = true
        }
      >
        "League"
      </button>
      <button class="ghost" on.click={@shows_rules = true}>"House rules"</button>
      <button class="ghost" on.click={@shows_sheet = true}>"Start sheet"</button>
      if desk.may_clear {
        <button class="ghost" on.click={offer_new_night()}>"New night"</button>
      }
    </div>
  </div>
  if desk.is_league_waiting {
    <p class="waiting" role="status">
      "This night has begun, so the saved league waits for New night."
    </p>
  }
  if @shows_league { <LeagueScreen on.close={@shows_league = false}/> }
  if @shows_rules { <RuleBook on.close={@shows_rules = false}/> }
  if @shows_sheet { <StartSheet on.close={@shows_sheet = false}/> }
}

action offer_new_night() {
  skip if running

  detail = "This clears every pair, and puts the clock back to ten minutes before league time."
  if await dialog.confirm("Start a new night?", detail: detail, accept: "Clear this night") {
    desk.clear()
    selection.forget_pair()
  }
}
