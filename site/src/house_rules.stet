// The numbers in the house rules. The code and the page's own words both come from these, while the
// claims and the tests spell them out, so that a slip here is noticed.

// A legal lineup has this many people bowling, and this many of them from the team's own roster.
pub const fewest_players = 3
pub const fewest_regulars = 2

// An absentee score is the missing bowler's average, less this many pins.
pub const absentee_penalty = 10

// The team with the lower total gets this much of the difference.
pub const handicap_percent = 80

// A late bowler may catch up if the pair hasn't got beyond this frame.
pub const last_catch_up_frame = 3
