// Says when the night or the league on the screen may not be the one that she saved.
import ./desk
import ./wording { listed }

pub view DamageNotice() {
  if desk.was_unreadable or desk.saved_league.was_unreadable or not desk.pairs_to_check.is_empty() {
    <div class="notice" role="alert">
      <div>
        if desk.was_unreadable {
          <p>"The saved night couldn’t be read, so this is a fresh one. Check every lineup."</p>
        }
        if desk.saved_league.was_unreadable {
          <p>"The saved league couldn’t be read. Enter it again under League."</p>
        }
        if not desk.pairs_to_check.is_empty() {
          <p>
            "Part of the saved night broke the rules, and was passed over. "
            "Check lanes {listed(desk.pairs_to_check.keys().sorted().map(it => desk.lanes(it)))}."
          </p>
        }
      </div>
      <button on.click={desk.dismiss_damage()}>"Dismiss"</button>
    </div>
  }
}
