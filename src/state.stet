// What the server saves. Rows are held in memory, and each change is synced to a log on disk before
// the reply is sent. rules.stet has the rules that every change follows.
part rules

import server/members
import server/saved_state
import server/store
import ./roles { Role, coordinator_rank }

// A form shows the message that follows each `where`.
pub type Name = Text
  where not it.is_blank() and it.char_count() <= 60, "Enter a name of up to 60 characters."

// Only coordinators see an email address, so nobody can be reached away from the chaperone.
pub data Person { name: Name, role: Role, is_disabled: Bool = false }

pub type State {
  pub people: store.Table<Text, Person> = store.Table(),  // by account id
}

pub State is store.Tables

pub const database = saved_state.Database<State>.new()

// People sign in with the email address that they were invited at. Their session is in a cookie.
pub const store_options: saved_state.Options = saved_state.Options {
  members: members.Options {
    token_transport: :cookie,
    names: :confirmed_emails,
    top_role: coordinator_rank,  // A coordinator who leaves can be disabled by another.
  },
}

pub fn State.name_of(self, person_id: Str) -> Text {
  @people.get(person_id)?.name else panic("nobody who is referred to is ever removed")
}
