// Where the night and her league are stored, and how a tab keeps up with the others.
part of desk

const night_key = "league-night"

// :unsent outlasts a crash of the browser. Earlier versions of the page saved the night in :local.
live saved_earlier = storage.slot(night_key, Journal {}, from_text: read_saved)

live saved = storage.slot(night_key, @saved_earlier.value, from_text: read_saved, area: :unsent)

live league_slot =
  storage.slot("league", SavedLeague { saves: 0 }, from_text: read_league, area: :unsent)

pub fn clear() { @saved.set(Journal {}) }

// Returns false if another tab has saved the league since it was as `seen`.
pub fn save_league(edited: OwnLeague, seen: SavedLeague) -> Bool {
  @league_slot.change(it => it.save(edited, seen))
}

pub fn dismiss_damage() {
  has_seen_league_notice = @saved_league.was_unreadable
  if not is_up_to_date() { return }
  @saved.change(it => it.dismiss_damage())
  if has_seen_league_notice { @league_slot.change(it => it.was_unreadable = false) }
}

// She went by what's on the screen, and a tab that was frozen may have missed another's saves.
// If so, this catches it up, and tells her.
fn is_up_to_date() -> Bool {
  shown = (@saved.value, @own_league)
  catch_up()
  if (@saved.value, @own_league) == shown { return true }
  refuse("Another tab has changed the night. Look again, and repeat that if need be.")
}

pub fn catch_up() {
  @saved.read_again()
  @league_slot.read_again()
}

fn newest_league() -> SavedLeague {
  @league_slot.read_again()
  @saved_league
}

pub fn newest_state() -> NightState {
  catch_up()
  @state
}
