// What the page tells the secretary about where things stand.
import ./house_clock { stopwatch }
import ./pair { Pair }
import ./wording { listed }

// The few words on a pair's line about what's most amiss with its lineups.
pub fn lineup_note(pair: Pair) -> Text {
  forfeiters = pair.teams_where(lineup => lineup.has_forfeited)
  if not forfeiters.is_empty() { return "{listed(forfeiters)} forfeit" }

  illegal = pair.teams_where(lineup => not lineup.is_legal())
  if not illegal.is_empty() { return "{listed(illegal)} aren’t legal" }

  places = pair.places()
  absent = places.filter(place => place.holder is :absentee).map(place => place.regular.name)
  if not absent.is_empty() {
    return if pair.has_started() {
      "Absentee score for {listed(absent)}"
    } else {
      "Missing {listed(absent)}"
    }
  }

  substitutes = places.count(place => place.holder is :substitute(_))
  if substitutes == 0 {
    "All here"
  } else {
    "Full, with {substitutes.with_noun("substitute", "substitutes")}"
  }
}

// Returns a figure and its word, such as "4:05" and "left".
pub fn time_remaining(seconds: Int) -> (Text, Text) {
  if seconds < 0 { (stopwatch(-seconds), "over") } else { (stopwatch(seconds), "left") }
}
