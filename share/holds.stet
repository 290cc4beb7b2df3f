// All that a mentor on hold is told, whichever conversation caused it and whichever they ask for.
pub const notice = "The fund has put your conversations on hold"
