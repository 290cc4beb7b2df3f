// Who may see and do what. Queries and mutations get their rows from these functions, and don't
// test the user themselves.
import calls
import server/backend { User }
import ./state { Conversation, Person, State, Voice }

pub fn own_person(db: State, user: User) -> Person {
  db.people.get(user.id) else panic("every account is added with a person")
}

// A user's place in a conversation. Only this module can make one.
pub check Seat {
  pub readonly id: Text,
  pub readonly conversation: Conversation,
  pub readonly voice: Voice,
}

// A stranger gets the same answer whether or not the conversation exists.
pub fn seat(db: State, user: User, id: Str) -> Seat {
  if db.conversations.get(id) is some(conversation)
      and conversation.voice_of(user.id) is some(voice) {
    return Seat { id, conversation, voice }
  }

  fail calls.not_found("That conversation isn't one of yours.")
}
