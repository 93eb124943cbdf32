// How long things last, in years.

pub const game_length = 60

// A pledge is paid this many times, beginning in the year that it's made.
pub const pledge_term = 5

// A later pledge would run past the last harvest.
pub const last_year_to_pledge = game_length - pledge_term + 1
