// A list that's much longer couldn't be read in one sitting.
pub const max_ideas = 200

pub const max_ideas_each = 10
pub const max_name_length = 40
pub const max_reason_length = 200

// All that a person saves is in a contest, so this keeps one account from filling the server.
pub const max_daily_contests = 50
