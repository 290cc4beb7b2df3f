// What someone is to the fund. It's given with their invitation, and never changes.
pub type Role = student | mentor | chaperone | coordinator

// An account's rank only says whether it may call the exports that take `Staff`, which are all for
// coordinators. The roles aren't otherwise one above another, so access.stet goes by the Role.
pub const coordinator_rank = 5

pub table Role.rank(self) -> Int {
  :coordinator => coordinator_rank
  else         => 0
}

// In a small fund the coordinator chaperones too.
pub fn Role.may_chaperone(self) -> Bool { self is :chaperone | :coordinator }
