// The numbers in the house rules. The code and the page's own words both come from these, while the
// claims and the tests spell them out, so that a slip here is noticed.

// A legal lineup has this many people bowling, and this many of them from the team's own roster.
pub const fewest_players = 3
pub const fewest_regulars = 2

// An absentee score is the missing bowler's average, less this many pins.
pub const absentee_penalty = 10

// The team with the lower total gets this much of the difference.
pub const handicap_percent = 80

// A late bowler may catch up if the pair hasn't got beyond this frame.
pub const last_catch_up_frame = 3

// The house clock and each pair's own count from this long before league time.
pub const lead_in_seconds = 10 * 60

// The timetable is in seconds on a pair's own clock.
pub const roll_call_seconds = 60
pub const lineup_check_seconds = 45
pub const practice_end = lead_in_seconds
pub const grace_seconds = 5 * 60
pub const first_ball_seconds = 60
pub const grace_end = practice_end + grace_seconds

// With more pairs than this the roll calls are quicker, so that every check is due by league time.
pub const most_unhurried_pairs = 9
pub const hurried_roll_call_seconds = 45
