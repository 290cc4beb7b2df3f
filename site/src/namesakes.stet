// How a coordinator tells two people with one name apart. A name is kept as the server sent it, and
// gets its address from `name_of` at the place where it's shown.
import ../../src/pairs { Pair }
import ../../src/people { Account, Who }

// Only a coordinator is sent any.
pub type Accounts { by_id: Map<Text, Account> }

pub fn Accounts.of(everyone: [Account]) -> Accounts {
  Accounts { by_id: Map.of(everyone, account => (account.id, account)) }
}

pub fn Accounts.get(self, id: Str) -> read Account? { @by_id.get(id) }

pub fn Accounts.name_of(self, who: Who) -> Text {
  if @get(who.id) is some(account) and account.has_namesake {
    return "{who.name} ({account.email})"
  }

  who.name
}

// A pair's people, in the shape that a concern has them.
pub data Seats { student: Who, mentor: Who, chaperone: Who }

pub fn Seats.of(pair: Pair) -> Seats {
  Seats {
    student: Who { id: pair.student_id, name: pair.student },
    mentor: Who { id: pair.mentor_id, name: pair.mentor },
    chaperone: Who { id: pair.assignment.chaperone_id, name: pair.chaperone },
  }
}
