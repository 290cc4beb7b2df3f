// Who may see and do what. Queries and mutations get their rows from these functions, and don't
// test the user themselves.
import calls
import server/backend { User }
import ../share/holds
import ./state { Concern, Conversation, Message, Person, State, Thread, Voice }

pub fn own_person(db: State, user: User) -> Person {
  db.people.get(user.id) else panic("every account is added with a person")
}

// Who may read, as NOTES.md has it. This shares no code with the checks below.
pub spec fn takes_part(db: State, person_id: Text, id: Text) -> Bool {
  conversation = db.conversations.row(id) else return false
  if person_id == conversation.mentor_id {
    return not conversation.is_ended and not db.is_on_hold(person_id)
  }

  person_id == conversation.student_id or person_id == conversation.chaperone_id
}

// A user's place in a conversation. Only this module can make one.
pub check Seat {
  pub readonly id: Text,
  pub readonly conversation: Conversation,
  pub readonly voice: Voice,
}

// A stranger gets the same answer whether or not the conversation exists. A mentor on hold gets one
// answer for all of theirs, since hearing that one has ended would hint at which caused it.
pub fn seat(db: State, user: User, id: Str) -> Seat {
  if db.conversations.get(id) is some(conversation)
      and voice_now(db, user, conversation) is some(voice) {
    return Seat { id, conversation, voice }
  }

  if db.is_on_hold(user.id) { fail calls.forbidden(holds.notice) }
  fail calls.not_found("That conversation isn't one of yours, or is no longer.")
}

fn voice_now(db: State, user: User, conversation: Conversation) -> Voice? {
  voice = try conversation.voice_of(user.id)
  if voice is :mentor and db.is_on_hold(user.id) { none } else { voice }
}

pub fn conversation_ids(db: State, user: User) -> List<Text> {
  claim every id: Text { result.has(id) == takes_part(db, user.id, id) }

  db.conversations
    .all_with_key(it => it.person, user.id)
    .keys()
    .filter(id => db.conversations.get(id) is some(it) and voice_now(db, user, it) is not none)
}

pub fn chaperones_seat(db: State, user: User, id: Str) -> Seat {
  found = seat(db, user, id)
  if found.voice is not :chaperone {
    fail calls.forbidden("Only the chaperone can mark messages as reviewed.")
  }

  found
}

// Only the chaperone is sent receipts. Each starts with a counter, which a mentor mustn't see.
pub fn Seat.receipt_for(self, message: Message) -> Text? {
  claim (result is not none) == (@voice is :chaperone and message.needs_review())

  if @voice is :chaperone and message.needs_review() { message.receipt } else { none }
}

// A mentor gets the same answer whoever they name, and whatever has been written.
pub fn thread(db: State, user: User, other_id: Text) -> Thread {
  db.thread(user, other_id) else fail calls.not_found("You can't write privately to that person.")
}

// Whom the user can write to privately from this conversation.
pub fn Seat.confidant_id(self) -> Text? {
  match @voice {
    :student => @conversation.chaperone_id
    :chaperone => @conversation.student_id
    :mentor | :office => none
  }
}

// ## Concerns

// Who may raise a conversation's concerns, and who may see them, as NOTES.md has it. These share no
// code with the checks below.
pub spec fn may_raise(db: State, person_id: Text, id: Text) -> Bool {
  conversation = db.conversations.row(id) else return false
  person_id == conversation.chaperone_id
    and person_id != conversation.mentor_id
    and person_id != conversation.student_id
}

pub spec fn sees_concerns(db: State, person_id: Text, id: Text) -> Bool {
  db.people.row(person_id)?.role == :coordinator or may_raise(db, person_id, id)
}

pub fn is_chaperone(db: State, person_id: Str, id: Str) -> Bool {
  db.conversations.get(id)?.voice_of(person_id) == :chaperone
}

pub fn is_coordinator(db: State, person_id: Str) -> Bool {
  db.people.get(person_id)?.role == :coordinator
}

// A conversation on which the user may raise concerns.
pub fn chaperoned(db: State, user: User, id: Str) -> Conversation {
  if is_chaperone(db, user.id, id) and db.conversations.get(id) is some(conversation) {
    return conversation
  }

  fail calls.not_found("You aren't that conversation's chaperone, or are no longer.")
}

// Anyone else gets the same answer whether or not there's such a concern.
pub fn concern(db: State, user: User, id: Text, number: Int) -> Concern {
  may_see = is_coordinator(db, user.id) or is_chaperone(db, user.id, id)
  if may_see and db.concerns.get((id, number)) is some(found) { return found }
  fail calls.not_found("That concern isn't one of yours, or is no longer.")
}
