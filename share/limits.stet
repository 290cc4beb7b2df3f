// How far a chaperone may fall behind before the mentor has to wait for her.

// The mentor can't send while this many of their messages are unreviewed.
pub const max_unreviewed = 6

// Nor while one has been unreviewed for this long, which is a week.
pub const max_wait = 168h
