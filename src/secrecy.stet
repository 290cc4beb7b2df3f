// Proofs that a mentor or a coordinator gets no sign of the private messages, and that outsiders
// get none of a concern. Nothing calls these functions. Each makes a call, swaps all of the private
// messages or the concerns for any others or for none, and makes it again.
import calls { CallError }
import error { Error }
import server/backend { Now, Staff, Tx, User }
import server/members { Members }
import ./account
import ./access
import ./concerns { Attached, Details, NoteText, Quote, Summary }
import ./conversations
import ./inbox
import ./pairs
import ./private_messages
import ./state { MessageText, State }

// A refusal could give a secret away too.
type Outcome<T> = replied(T) | refused(CallError) | failed(Error)

fn outcome<T>(call: fn() -> T fails CallError | Error) -> Outcome<T> {
  :replied(call() catch failure {
    match failure {
      CallError(refusal) => return :refused(refusal)
      Error(fault) => return :failed(fault)
    }
  })
}

pub fn conversation_shows_nothing(
  edit db: State,
  other: State,
  user: User,
  now: Now,
  id: Text,
  start: Int?,
) -> ProofOnly<Bool> fails nothing {
  claim result

  before = outcome(() => conversations.open(user, db, now, id, start))
  db.take_private_threads_from(other)
  proof_only(identical(before, outcome(() => conversations.open(user, db, now, id, start))))
}

pub fn inbox_shows_nothing(edit db: State, other: State, user: User, now: Now) -> ProofOnly<Bool>
    fails nothing {
  claim result

  before = outcome(() => (account.me(user, db), inbox.list(user, db, now)))
  db.take_private_threads_from(other)
  proof_only(identical(before, outcome(() => (account.me(user, db), inbox.list(user, db, now)))))
}

pub fn pairs_show_nothing(edit db: State, other: State, staff: Staff, now: Now) -> ProofOnly<Bool>
    fails nothing {
  claim result

  before = outcome(() => (pairs.list(staff, db, now), pairs.candidates(staff, db)))
  db.take_private_threads_from(other)
  after = outcome(() => (pairs.list(staff, db, now), pairs.candidates(staff, db)))
  proof_only(identical(before, after))
}

// What a mentor can do in a conversation. The claims on `reviews.mark` say that it refuses them.
pub type Write = send(MessageText) | mark_read(through: Int)

// Returns the reply, and what would be saved.
fn try_write(
  take db: State,
  take tx: Tx,
  user: User,
  id: Text,
  write: Write,
) -> (Outcome<()>, State) {
  reply = match write {
    // allow(lost-edit): It's a dry run.
    :send(text) => outcome(() => conversations.send(user, edit db, edit tx, id, text))
    :mark_read(through) =>
      outcome(() => conversations.mark_read(user, edit db, edit tx, id, through))
  }

  (reply, db)
}

// This is for any user, so a student's or a chaperone's write can't pass on a secret either.
pub fn writes_show_nothing(
  edit db: State,
  other: State,
  tx: Tx,
  user: User,
  id: Text,
  write: Write,
) -> ProofOnly<Bool> fails nothing {
  claim result

  (first_reply, first_saved) = try_write(copy db, copy tx, user, id, write)
  db.take_private_threads_from(other)
  (second_reply, second_saved) = try_write(copy db, copy tx, user, id, write)
  db = second_saved
  db.take_private_threads_from(first_saved)
  proof_only(identical(first_reply, second_reply) and identical(first_saved, db))
}

pub fn threads_take_nothing_from_a_mentor(
  edit db: State,
  other: State,
  edit tx: Tx,
  user: User,
  other_id: Text,
  text: MessageText,
  through: Int,
) -> ProofOnly<Bool> fails nothing {
  claim result

  if db.people.get(user.id)?.role != :mentor { return proof_only(true) }
  before = (
    outcome(() => private_messages.send(user, edit db, edit tx, other_id, text)),
    outcome(() => private_messages.mark_read(user, edit db, edit tx, other_id, through)),
  )
  db.take_private_threads_from(other)
  after = (
    outcome(() => private_messages.send(user, edit db, edit tx, other_id, text)),
    outcome(() => private_messages.mark_read(user, edit db, edit tx, other_id, through)),
  )
  proof_only(identical(before, after))
}

pub fn threads_show_a_mentor_nothing(
  edit db: State,
  other: State,
  user: User,
  other_id: Text,
  start: Int?,
) -> ProofOnly<Bool> fails nothing {
  claim result

  if db.people.get(user.id)?.role != :mentor { return proof_only(true) }
  before = (
    outcome(() => private_messages.list(user, db)),
    outcome(() => private_messages.open(user, db, other_id, start)),
  )
  db.take_private_threads_from(other)
  after = (
    outcome(() => private_messages.list(user, db)),
    outcome(() => private_messages.open(user, db, other_id, start)),
  )
  proof_only(identical(before, after))
}

pub fn invitations_show_a_mentor_nothing(
  edit db: State,
  other: State,
  accounts: Members,
  user: User,
  other_id: Text,
) -> ProofOnly<Bool> fails nothing {
  claim result

  if db.people.get(user.id)?.role != :mentor { return proof_only(true) }
  before = outcome(() => private_messages.awaits_chaperone(user, db, accounts, other_id))
  db.take_private_threads_from(other)
  after = outcome(() => private_messages.awaits_chaperone(user, db, accounts, other_id))
  proof_only(identical(before, after))
}

// Everything that someone can ask about one conversation's concerns.
fn read_concerns(
  db: State,
  user: User,
  id: Text,
  number: Int,
  position: Int,
) -> (Outcome<List<Summary>>, Outcome<Details>, Outcome<List<Quote>>) {
  (
    outcome(() => concerns.in_conversation(user, db, id)),
    outcome(() => concerns.open(user, db, id, number)),
    outcome(() => concerns.attached(user, db, id, number, position)),
  )
}

// And everything that they can do about them, short of closing one.
pub type ConcernWrite =
  | raise(NoteText, Attached, with_hold: Bool)
  | add_note(number: Int, NoteText, Attached)
  | turn_on_hold(number: Int)

fn try_concern_write(
  take db: State,
  take tx: Tx,
  user: User,
  id: Text,
  write: ConcernWrite,
) -> Outcome<Int> {
  // allow(lost-edit): It's a dry run.
  outcome(() => match write {
    :raise(text, attached, with_hold) =>
      concerns.raise(user, edit db, edit tx, id, text, attached, with_hold)
    :add_note(number, text, attached) => {
      concerns.add_note(user, edit db, edit tx, id, number, text, attached)
      number
    }
    :turn_on_hold(number) => {
      concerns.turn_on_hold(user, edit db, edit tx, id, number)
      number
    }
  })
}

// This is for any user, so nobody can read a private message through a concern.
pub fn concerns_show_nothing_private(
  edit db: State,
  other: State,
  user: User,
  id: Text,
  number: Int,
  position: Int,
) -> ProofOnly<Bool> fails nothing {
  claim result

  before = read_concerns(db, user, id, number, position)
  db.take_private_threads_from(other)
  after = read_concerns(db, user, id, number, position)
  proof_only(identical(before, after))
}

// Anyone but the chaperone gets one refusal, whatever private messages and concerns there are.
pub fn concerns_take_nothing_from_an_outsider(
  edit db: State,
  other: State,
  tx: Tx,
  user: User,
  id: Text,
  write: ConcernWrite,
) -> ProofOnly<Bool> fails nothing {
  claim result

  spec is_chaperone = access.may_raise(db, user.id, id)
  before = try_concern_write(copy db, copy tx, user, id, write)
  db.take_private_threads_from(other)
  take_concerns_from(edit db, other)
  after = try_concern_write(copy db, copy tx, user, id, write)
  proof_only(is_chaperone or identical(before, after))
}

// ## Concerns

fn take_concerns_from(edit db: State, other: State) {
  db.concerns = copy other.concerns
  db.notes = copy other.notes
}

pub fn concerns_show_an_outsider_nothing(
  edit db: State,
  other: State,
  user: User,
  id: Text,
  number: Int,
  position: Int,
) -> ProofOnly<Bool> fails nothing {
  claim result

  spec is_insider = access.sees_concerns(db, user.id, id)
  before = read_concerns(db, user, id, number, position)
  take_concerns_from(edit db, other)
  after = read_concerns(db, user, id, number, position)
  proof_only(is_insider or identical(before, after))
}

// The rest depend on who is on hold, but not on which concern caused that, or on any other.
fn holds_around(db: State, user: User, id: Text) -> (Bool, Bool) {
  (db.is_on_hold(user.id), db.is_conversation_on_hold(id))
}

pub fn conversation_shows_no_concern(
  edit db: State,
  other: State,
  user: User,
  now: Now,
  id: Text,
  start: Int?,
) -> ProofOnly<Bool> fails nothing {
  claim result

  holds = holds_around(db, user, id)
  before = outcome(() => conversations.open(user, db, now, id, start))
  take_concerns_from(edit db, other)
  if holds_around(db, user, id) != holds { return proof_only(true) }
  after = outcome(() => conversations.open(user, db, now, id, start))
  proof_only(identical(before, after))
}

pub fn writes_show_no_concern(
  edit db: State,
  other: State,
  tx: Tx,
  user: User,
  id: Text,
  write: Write,
) -> ProofOnly<Bool> fails nothing {
  claim result

  holds = holds_around(db, user, id)
  before = try_write(copy db, copy tx, user, id, write).0
  take_concerns_from(edit db, other)
  if holds_around(db, user, id) != holds { return proof_only(true) }
  after = try_write(copy db, copy tx, user, id, write).0
  proof_only(identical(before, after))
}
