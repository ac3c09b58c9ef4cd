// Where she enters her league. Nothing here counts until she saves.
import icons { Icon }
import router
import widgets/dialog
import widgets/toasts
import ./desk
import ./draft { Draft, DraftPerson, all_lanes }
import ./league { most_matches, most_substitutes, most_teams }
import ./paste { with_rows }
import ./wording { listed }

const leave_question = "Leave without saving the league?"

pub view LeagueScreen(on.close) {
  var seen = desk.saved_league
  live as_saved = if @seen.league is some(league) { Draft.from(league) } else { Draft {} }
  var draft = @as_saved
  var rows = ""
  var problems: List<Text> = []

  live has_changes =
    Draft { ..@draft, last_id: @as_saved.last_id } != @as_saved or not @rows.is_blank()

  task guard_changes {
    run while @has_changes

    await router.ask_before_leaving(leave_question)
  }

  action leave() {
    skip if running

    if not @has_changes
        or await dialog.confirm(
          leave_question,
          accept: "Discard changes",
          decline: "Keep editing",
        ) {
      await on.close()
    }
  }

  fn refuse(reasons: [Text]) {
    @problems = reasons
    Window.focus("league-problems")
  }

  fn save() {
    var reasons = List<Text>()
    if not @rows.is_blank() {
      reasons.push("Pasted rows: choose Use these rows, or clear them.")
    }

    league = @draft.to_league() catch found { return refuse(reasons + found.sentences) }
    if not reasons.is_empty() { return refuse(reasons) }
    if not desk.save_league(league, @seen) {
      return refuse([
        "Another tab has saved the league, so this wasn’t saved. Reopen League to see that one.",
      ])
    }

    @seen = desk.saved_league
    if desk.has_league_save_failed {
      return refuse([
        "The device couldn’t store the league, so it lasts only until this page closes. Save again.",
      ])
    }

    toasts.show("The league is saved.")
    on.close()
  }

  <dialog.AlertDialog class="paper league" aria-label="Your league" on.close={leave()}>
    <header>
      <h2>"League"</h2>
      <button on.click={leave()}>"Close"</button>
      <button class="primary" on.click={save()}>"Save"</button>
    </header>
    <div id="league-problems" tabindex="-1"><ProblemList problems={@problems}/></div>
    <div class="cards">
      <label>"League name" <input autocomplete="off" value={edit @draft.name}/></label>
      <label>"House name" <input autocomplete="off" value={edit @draft.house}/></label>
      <label>"League time" <input type="time" value={edit @draft.time}/></label>
    </div>
    <PasteBox draft={edit @draft} rows={edit @rows}/>
    <Matches draft={edit @draft}/>
    <Teams draft={edit @draft}/>
    <Substitutes draft={edit @draft}/>
  </dialog.AlertDialog>
}

view ProblemList(problems: [Text]) {
  if not problems.is_empty() {
    <div class="problems" role="alert">
      for i, problem in problems key i { <p>{problem}</p> }
    </div>
  }
}

view PasteBox(edit draft: Draft, edit rows: Text) {
  var problems: List<Text> = []
  var news = ""

  fn use_rows() {
    @draft = with_rows(@draft, @rows) catch found {
      (@problems, @news) = (found.sentences, "")
      return
    }

    (@rows, @problems) = ("", [])
    @news = "That gives {@draft.teams.size} teams and "
      + "{@draft.substitutes.size.with_noun("substitute", "substitutes")}, and keeps "
      + "{@draft.matches.size.with_noun("match", "matches")}."
  }

  <section>
    <h3>"From a spreadsheet"</h3>
    <p class="muted">
      "Each row has a team, a bowler and an average, and a substitute’s team is “Sub”. "
      "They replace all the teams and substitutes below."
    </p>
    <textarea
      aria-label="Pasted rows"
      placeholder="Otters, Ann Bell, 150"
      spellcheck="false"
      value={edit @rows}
    ></textarea>
    if not @rows.is_blank() { <ProblemList problems={@problems}/> }
    <div class="row">
      <button disabled={@rows.is_blank()} on.click={use_rows()}>"Use these rows"</button>
      <span role="status">{@news}</span>
    </div>
  </section>
}

view Matches(edit draft: Draft) {
  live byes = @draft.teams_with_a_bye().map(team => team.name).filter(name => not name.is_blank())

  <section>
    <h3>"Matches"</h3>
    for i, entered in @draft.matches {
      title = "match {i + 1}"
      <div class="match">
        <b>"Match {i + 1}"</b>
        <select aria-label="Lanes of {title}" value={edit @draft.matches[i].lanes.odd}>
          for lanes in all_lanes key lanes.odd {
            <option value="{lanes.odd}">{lanes.label()}</option>
          }
        </select>
        <TeamChoice label="First team of {title}" draft={@draft} id={edit @draft.matches[i].left}/>
        <TeamChoice
          label="Second team of {title}"
          draft={@draft}
          id={edit @draft.matches[i].right}
        />
        <Remove what={title} on.remove={@draft.matches.retain(it => it.id != entered.id)}/>
      </div>
    }
    <div class="row">
      <button disabled={@draft.matches.size >= most_matches} on.click={@draft.add_match()}>
        "Add a match"
      </button>
      if not @byes.is_empty() {
        <span class="byes muted">"With a bye: {listed(@byes)}"</span>
      }
    </div>
  </section>
}

view TeamChoice(label: Str, draft: Draft, edit id: Int?) {
  <select class="side" aria-label={label} value={edit @id}>
    <option value="">"Choose a team"</option>
    for i, team in draft.teams { <option value="{team.id}">{draft.team_label(i)}</option> }
  </select>
}

view Teams(edit draft: Draft) {
  <section>
    <h3>"Teams"</h3>
    <div class="cards">
      for i, team in @draft.teams {
        title = "team {i + 1}"
        <div class="team">
          <b>"Team {i + 1}"</b>
          <div class="fields">
            <input
              class="team-name"
              aria-label="Name of {title}"
              placeholder="Team name"
              autocomplete="off"
              value={edit @draft.teams[i].name}
            />
            <Remove what={title} on.remove={@draft.remove_team(team.id)}/>
          </div>
          for place, bowler in team.bowlers {
            <div class="fields">
              <Person
                title="{title}, bowler {place + 1}"
                person={edit @draft.teams[i].bowlers[place]}
              />
            </div>
          }
        </div>
      }
    </div>
    <div class="row">
      <button disabled={@draft.teams.size >= most_teams} on.click={@draft.add_team()}>
        "Add a team"
      </button>
    </div>
  </section>
}

view Substitutes(edit draft: Draft) {
  <section>
    <h3>"Substitutes"</h3>
    <div class="cards">
      for i, substitute in @draft.substitutes {
        title = "substitute {i + 1}"
        <div class="fields">
          <b class="count">"{i + 1}"</b>
          <Person title={title} person={edit @draft.substitutes[i]}/>
          <Remove what={title} on.remove={@draft.substitutes.retain(it => it.id != substitute.id)}/>
        </div>
      }
    </div>
    <div class="row">
      <button
        disabled={@draft.substitutes.size >= most_substitutes}
        on.click={@draft.add_substitute()}
      >
        "Add a substitute"
      </button>
    </div>
  </section>
}

view Person(title: Str, edit person: DraftPerson) {
  <input
    aria-label="Name of {title}"
    placeholder="Name"
    autocomplete="off"
    value={edit @person.name}
  />
  <input
    class="average"
    aria-label="Average of {title}"
    placeholder="Avg."
    inputmode="numeric"
    autocomplete="off"
    value={edit @person.average}
  />
}

view Remove(what: Str, on.remove) {
  <button class="ghost icon remove" aria-label="Remove {what}" on.click={on.remove()}>
    <Icon name={icons.x}/>
  </button>
}
