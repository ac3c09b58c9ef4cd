// The house rules in words, for the captain who wants to see them.
import widgets/dialog
import ./desk
import ./house_clock { time_of_day }
import ./house_rules {
  absentee_penalty, fewest_players, fewest_regulars, grace_end, handicap_percent,
  last_catch_up_frame, practice_end,
}
import ./league { team_size }
import ./pin { PinDrawing }
import ./wording { listed, ordinal }

pub view RuleBook(on.close) {
  substitutes = desk.night.substitutes.map(substitute => "{substitute.name} ({substitute.average})")

  <dialog.Dialog class="paper" aria-label="House rules" on.close={on.close()}>
    <header>
      <h2>"House rules"</h2>
      <button class="primary" on.click={on.close()}>"Close"</button>
    </header>
    <dl>
      <Rule title="Legal lineup">
        "A team has {team_size} places. At least {fewest_players} people must bowl, and "
        "{fewest_regulars} of them must be on its own roster."
      </Rule>
      <Rule title="Absentee score">
        "A place with nobody in it scores its bowler’s average, less {absentee_penalty} pins."
      </Rule>
      <Rule title="Handicap">
        "Each team adds up the averages and absentee scores in its places. The lower total gets "
        "{handicap_percent}% of the difference, with the fraction dropped."
      </Rule>
      <Rule title="Substitutes">
        match substitutes.size {
          0 => "The league has none, but a walk-in can"
          1 => "{substitutes[0]} can"
          else => "{listed(substitutes)} can each"
        }
        " fill one place, at any time before the first ball."
      </Rule>
      <Rule title="Practice and grace">
        "Practice ends at {time_of_day(practice_end, desk.league)}. "
        "A pair that’s short a bowler may wait until {time_of_day(grace_end, desk.league)}."
      </Rule>
      <Rule title="First ball">
        "A pair can start as soon as both teams have a legal lineup, or a forfeit is recorded."
      </Rule>
      <Rule title="Late arrivals">
        "A bowler can catch up through the {ordinal(last_catch_up_frame)} frame, unless a "
        "substitute has the place or the team has forfeited. Otherwise they join in game two."
      </Rule>
      <Rule title="Not here after all">
        "After the first ball, a roster bowler who turns out to be missing takes an absentee score "
        "for all of game one, and can still arrive late. The pair must be left with two legal "
        "lineups or a forfeit."
      </Rule>
      <Rule title="Forfeits">
        "A team with no legal lineup can be made to forfeit game one once grace is over, or "
        "may concede sooner. That’s lifted if it becomes legal before the first ball."
      </Rule>
      <Rule title="Breakdowns">
        "A breakdown holds that pair’s clock, so it loses none of its practice or grace."
      </Rule>
    </dl>
    <p class="key">
      <span><PinDrawing look={:bowler}/>"Bowler"</span>
      <span><PinDrawing look={:substitute}/>"Substitute"</span>
      <span><PinDrawing look={:absentee}/>"Absentee score"</span>
    </p>
  </dialog.Dialog>
}

view Rule(title: Str, children: view()) {
  <div><dt>{title}</dt><dd>children()</dd></div>
}
