// The limits that both the server and the page go by.

// The mentor can't send while this many of their messages are unreviewed.
pub const max_unreviewed = 6

// Nor while one has been unreviewed for this long, which is a week.
pub const max_wait = 168h

// How many messages one person can send freely in a day, in conversations and as many again in
// private. It's far more than anyone types, and is only there so that a script can't fill the
// server.
pub const daily_allowance = 2_000

// Past that, each message of that kind has to come this long after their last.
pub const slowed_gap = 1m

// How many messages are shown at once, and so how many one review can cover.
pub const page_size = 50

// How many notes a concern can have, and how many messages each note can have attached.
pub const max_notes = 100
pub const max_attached = 20
