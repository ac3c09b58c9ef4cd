// Her league as it's saved in the browser, apart from the night.
import json { Json }
import ./league { OwnLeague }

pub data SavedLeague {
  league: OwnLeague? = none,
  // Each save adds one, so that a tab can tell whether another has saved.
  saves: Int,
  // The one that was here couldn't be read, and she hasn't dismissed that news.
  was_unreadable: Bool = false,
} where saves >= 0 and (league is none) == (saves == 0)

pub SavedLeague is Json

// Saved text that can't be read gives no league, and says so.
pub fn read_league(text: Str) -> SavedLeague? {
  some(json.try_decode<SavedLeague>(text) else SavedLeague { saves: 0, was_unreadable: true })
}

// `seen` is what was saved when she began editing. Returns false if another tab has saved since.
pub fn SavedLeague.save(edit self, league: OwnLeague, seen: SavedLeague) -> Bool {
  claim result == (old @league is none or (old @saves == seen.saves and old @league == seen.league))
  claim if result { @league == league and @saves > old @saves } else { identical(self, old self) }

  // One that has become unreadable meanwhile is no loss.
  if @league is not none and (@saves != seen.saves or @league != seen.league) { return false }
  self = SavedLeague { league, saves: @saves + 1 }
  true
}
