// What a student and her chaperone write to each other alone.
import calls
import server/backend { Tx, User }
import server/members { Members }
import ../share/limits { page_size }
import ../share/slowing
import ./access
import ./paging { Span }
import ./reminders
import ./state { database, MessageText, PrivateMessage, State, Thread }

pub data ThreadSummary {
  key other_id: Text,
  name: Text,
  is_open: Bool,
  unread: Int,
  latest_at: Moment?,
}

// Gives those with something unread first, and then the most recent.
export query list(user: User, db: State) -> List<ThreadSummary> {
  db.threads(user)
    .map(thread => summary(db, thread))
    .sorted_by(it => (it.unread > 0, it.is_open, it.latest_at else Moment.epoch()))
    .reversed()
}

fn summary(db: State, thread: Thread) -> ThreadSummary {
  ThreadSummary {
    other_id: thread.other_id(),
    name: db.name_of(thread.other_id()),
    is_open: thread.is_open,
    unread: db.unread_numbers(thread).size,
    latest_at: db.private_message(thread, db.thread_size(thread))?.sent_at,
  }
}

pub data PrivateEntry { key number: Int, is_mine: Bool, text: Text, sent_at: Moment }

// `seen_through` is how far the other person has read.
pub data PrivateTranscript {
  name: Text,
  is_student: Bool,
  is_open: Bool,
  is_other_disabled: Bool,
  entries: List<PrivateEntry>,
  span: Span,
  first_unread: Int?,
  last_unread: Int?,
  seen_through: Int,
}

// Gives a page of messages from number `start`, or else the latest ones.
export query open(user: User, db: State, other_id: Text, start: Int?) -> PrivateTranscript {
  spec role = db.people.row(user.id)?.role
  claim if role == :student and db.chaperones(other_id, user.id) { succeeds and result.is_open }
  claim if role is some(:chaperone | :coordinator) and db.chaperones(user.id, other_id) {
    succeeds and result.is_open
  }

  claim if succeeds {
    every entry in result.entries { db.is_between(user.id, other_id, entry.number, entry.text) }
  }

  thread = access.thread(db, user, other_id)
  count = db.thread_size(thread)
  span = paging.span(count, start else paging.latest_start(count))
  var entries = List<PrivateEntry>()
  for number in span.first..span.first + page_size {
    PrivateMessage { author_id, text, sent_at } = db.private_message(thread, number) else break
    entries.push(PrivateEntry { number, is_mine: author_id == user.id, text, sent_at })
  }

  unread = db.unread_numbers(thread)
  PrivateTranscript {
    name: db.name_of(other_id),
    is_student: thread.is_student,
    is_open: thread.is_open,
    is_other_disabled: db.people.get(other_id)?.is_disabled == true,
    entries,
    span,
    first_unread: unread.first(),
    last_unread: unread.last(),
    seen_through: db.read_counts(thread).theirs,
  }
}

// Whether the student's chaperone has yet to accept her invitation. This isn't part of `open`,
// since a query that takes `db` can't read the accounts.
export query is_awaiting_chaperone(user: User, other_id: Text) -> Bool {
  awaits_chaperone(user, database.state(), database.members(), other_id)
}

pub fn awaits_chaperone(user: User, db: State, accounts: Members, other_id: Text) -> Bool {
  access.thread(db, user, other_id).is_student and accounts.get(other_id)?.invited == true
}

// A message goes to the person whom the writer chose, and is never passed to a new chaperone.
export mutation send(user: User, edit db: State, edit tx: Tx, other_id: Text, text: MessageText) {
  spec role = (old db).people.row(user.id)?.role
  spec student_id = if role == :student { user.id } else { other_id }
  spec chaperone_id = if role == :student { other_id } else { user.id }

  // The rules would all hold if every message were refused, so this says exactly when one is.
  claim succeeds
    == (role is some(:student | :chaperone | :coordinator)
      and (old db).chaperones(chaperone_id, student_id)
      and ((old db).sent_privately_today(user.id, tx.now) < 2_000
        or not (old db).has_just_sent_privately(user.id, tx.now)))
  claim if succeeds {
    message = PrivateMessage { author_id: user.id, text, sent_at: tx.now }
    db.has_added_privately(old db, student_id, chaperone_id, message)
  }

  // However much she has sent, a student never waits more than a minute after her last message.
  spec is_her_chaperone = role == :student and (old db).chaperones(other_id, user.id)
  claim if is_her_chaperone and not (old db).has_just_sent_privately(user.id, tx.now) { succeeds }

  thread = access.thread(db, user, other_id)
  if not thread.is_open {
    name = db.name_of(other_id)
    fail calls.invalid(
      if thread.is_student {
        "Not sent: {name} is no longer your chaperone. Your new chaperone is in your list."
      } else {
        "Not sent: you're no longer {name}'s chaperone."
      }
    )
  }

  if db.wait_in_thread(thread, tx.now) is some(wait) { fail slowing.refusal(wait) }

  if thread.is_student and db.has_other_read_all(thread) {
    reminders.alert_chaperone(edit tx, other_id)
  }

  db.add_private_message(thread, PrivateMessage { author_id: user.id, text, sent_at: tx.now })
}

// A call that changes nothing is rolled back, for the same reason as in `conversations.mark_read`.
export mutation mark_read(user: User, edit db: State, edit tx: Tx, other_id: Text, through: Int) {
  thread = access.thread(db, user, other_id)
  earlier = db.read_counts(thread)
  db.mark_thread_read(thread, through)
  if db.read_counts(thread) == earlier { tx.rollback() }
}
