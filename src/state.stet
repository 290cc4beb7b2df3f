// What the server saves. Rows are held in memory, and each change is synced to a log on disk before
// the reply is sent. rules.stet has the rules that every change follows.
part rules

import server/members
import server/saved_state
import server/store
import ./roles { Role, coordinator_rank }

// A form shows the message that follows each `where`.
pub type Name = Text
  where not it.is_blank() and it.char_count() <= 60, "Enter a name of up to 60 characters."

// Only coordinators see an email address, so nobody can be reached away from the chaperone.
pub data Person { name: Name, role: Role, is_disabled: Bool = false }

pub data Conversation { student_id: Text, mentor_id: Text, chaperone_id: Text }

pub data ConversationIndexes { person: store.Index<Text>, pair: store.Index<(Text, Text)> }

pub ConversationIndexes is store.Indexes<Text, Conversation> {
  fn add_keys(edit self, _id: Text, conversation: Conversation) {
    @person.add(conversation.student_id)
    @person.add(conversation.mentor_id)
    @person.add(conversation.chaperone_id)

    // A second conversation with the same student would double the mentor's limit.
    @pair.add_unique((conversation.student_id, conversation.mentor_id))
  }
}

pub type State {
  pub people: store.Table<Text, Person> = store.Table(),  // by account id
  pub conversations: store.Table<Text, Conversation, store.InMemory, ConversationIndexes> =
    store.Table(),
}

pub State is store.Tables

pub const database = saved_state.Database<State>.new()

// People sign in with the email address that they were invited at. Their session is in a cookie.
pub const store_options: saved_state.Options = saved_state.Options {
  members: members.Options {
    token_transport: :cookie,
    names: :confirmed_emails,
    top_role: coordinator_rank,  // A coordinator who leaves can be disabled by another.
  },
}

pub fn State.name_of(self, person_id: Str) -> Text {
  @people.get(person_id)?.name else panic("nobody who is referred to is ever removed")
}

pub fn State.has_conversations(self, person_id: Text) -> Bool {
  @conversations.count_by(it => it.person, person_id) > 0
}
