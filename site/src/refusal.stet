// Why something that she asked for wasn't recorded. An entry has to get past the journal, then the
// night, and then its pair.
import ./league { Substitute }

pub type Refusal =
  // The journal's, which go by the house clock.
  | clock_has_not_run
  | too_early_to_hold
  // The night's, which go by its league and all of its pairs.
  | no_such_pair
  | no_such_substitute
  | name_is_taken(Text)
  // Either the night or a pair may give these.
  | out_of_turn
  | lineups_closed
  | substitute_is_busy(Substitute)
  // A pair's, which go by its two lineups.
  | lineup_is_legal
  | not_ready
  | would_not_be_legal(team: Text)
