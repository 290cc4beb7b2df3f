// Reading and writing in a conversation, for its three people.
import calls
import server/backend { Now, Tx, User }
import ../share/limits { page_size }
import ../share/slowing
import ./access { Seat, takes_part }
import ./pace { Pause, Standing }
import ./paging { Span }
import ./reviews { Progress }
import ./state { Message, MessageKey, State }

pub type MessageText = state.MessageText
pub type Voice = state.Voice

pub data Entry {
  key number: Int,
  author: Text,
  voice: Voice,
  is_mine: Bool,
  text: Text,
  sent_at: Moment,
  receipt: Text?,
}

pub data Transcript {
  my_voice: Voice,
  student: Text,
  mentor: Text,
  chaperone: Text,
  chaperone_active_at: Moment?,
  confidant_id: Text?,
  is_ended: Bool,
  is_on_hold: Bool,
  standing: Standing,
  progress: Progress,
  entries: List<Entry>,
  span: Span,
  unread: Int,
}

// How many messages a chaperone is shown above her place.
const context_size = 20

// Gives a page of messages from number `start`, or else from where the user would want to begin.
export query open(user: User, db: State, now: Now, id: Text, start: Int?) -> Transcript {
  claim succeeds == takes_part(db, user.id, id)
  claim if db.conversations.row(id)?.mentor_id == user.id and db.is_on_hold(user.id) { fails }

  // A receipt only ever goes to the chaperone, and with the whole text of its own message.
  claim if succeeds {
    every shown in result.entries {
      db.messages.row((id, shown.number)) is some(message)
        and shown.text == message.text
        and shown.voice == message.voice
        and if result.my_voice is :chaperone and message.needs_review() {
          shown.receipt == message.receipt
        } else {
          shown.receipt is none
        }
    }
  }

  claim if succeeds {
    db.conversations.row(id)?.voice_of(user.id) == result.my_voice
  }

  claim if succeeds {
    db.conversations.row(id) is some(conversation)
      and result.chaperone_active_at == db.last_active(conversation.chaperone_id)
  }

  seat = access.seat(db, user, id)
  span = paging.span(db.messages.count_under(id), start else usual_start(db, seat))
  rows = db.messages.all().under(id).from((id, span.first)).limit(page_size).to_list()
  prove every (key, message) in rows { key.0 == id and db.messages.row(key) == message }
  Transcript {
    my_voice: seat.voice,
    student: db.name_of(seat.conversation.student_id),
    mentor: db.name_of(seat.conversation.mentor_id),
    chaperone: db.name_of(seat.conversation.chaperone_id),
    chaperone_active_at: db.last_active(seat.conversation.chaperone_id),
    confidant_id: seat.confidant_id(),
    is_ended: seat.conversation.is_ended,
    is_on_hold: db.is_conversation_on_hold(id),
    standing: db.backlog(id).standing(now),
    progress: reviews.progress(db, seat),
    entries: rows.map((((_, number), message)) => entry(db, user, seat, number, message)),
    span,
    unread: unread_count(db, user, seat),
  }
}

// A chaperone's page goes by her place alone. If it followed the latest message, as the others' do,
// it would slide under her while it was open, and carry unread messages past the top of her screen.
fn usual_start(db: State, seat: Seat) -> Int {
  count = db.messages.count_under(seat.id)
  if seat.voice is not :chaperone { return paging.latest_start(count) }
  place = db.first_unreviewed(seat.id) else count + 1
  place - context_size
}

fn entry(db: State, user: User, seat: Seat, number: Int, message: Message) -> Entry {
  Entry {
    number,
    author: db.name_of(message.author_id),
    voice: message.voice,
    is_mine: message.author_id == user.id,
    text: message.text,
    sent_at: message.sent_at,
    receipt: seat.receipt_for(message),
  }
}

// A chaperone has her reviews in place of a bookmark.
pub fn unread_count(db: State, user: User, seat: Seat) -> Int {
  if seat.voice is :chaperone { return 0 }
  bookmark = db.bookmarks.get((seat.id, user.id)) else 0
  later = db.messages.all().under(seat.id).after((seat.id, bookmark))

  // `values` would copy every text at once, which can be more memory than a request has.
  later.map(row => row.value().author_id != user.id).count(is_new => is_new)
}

// Nobody else is told, so a student needn't feel that she has to reply.
//
// A call that changes nothing is rolled back, so that it uses none of the account's idempotency
// keys. Otherwise a script could use up the day's, and the store would then refuse her messages.
export mutation mark_read(user: User, edit db: State, edit tx: Tx, id: Text, through: Int) {
  key = (access.seat(db, user, id).id, user.id)
  bookmark = min(through, db.messages.count_under(id))
  if bookmark > (db.bookmarks.get(key) else 0) {
    db.bookmarks.put(key, bookmark)
  } else {
    tx.rollback()
  }
}

// Changes take effect one at a time, so messages that are sent at once are each counted in turn.
export mutation send(user: User, edit db: State, edit tx: Tx, id: Text, text: MessageText) {
  // The rules would all hold if every message were refused, so this says exactly when one is.
  claim succeeds == may_write(old db, user.id, id, tx.now)
  claim if succeeds {
    (old db).conversations.row(id)?.voice_of(user.id) is some(voice)
      and db.has_added(old db, id, tx, voice, text)
  }

  // However much she has sent, a student never waits more than a minute after her last message.
  spec conversation = (old db).conversations.row(id)
  spec is_student = conversation?.student_id == user.id and conversation?.mentor_id != user.id
  claim if is_student and not (old db).has_just_sent(user.id, tx.now) { succeeds }

  seat = access.seat(db, user, id)
  check_may_send(db, seat, tx.now)
  if db.wait_to_send(user.id, tx.now) is some(wait) { fail slowing.refusal(wait) }
  db.add_message(edit tx, id, seat.voice, text)
}

// Only the mentor waits for the chaperone. The numbers are spelled out, so that they don't share a
// slip in limits.stet.
spec fn may_write(db: State, person_id: Text, id: Text, now: Moment) -> Bool {
  if not takes_part(db, person_id, id) { return false }
  if db.sent_today(person_id, now) >= 2_000 and db.has_just_sent(person_id, now) { return false }
  if db.conversations.row(id)?.mentor_id != person_id { return true }
  waiting = db.waiting_messages(id)
  waiting.size() < 6 and every key: MessageKey {
    if waiting.get(key) is some(message) { now - message.sent_at < 24h * 7 }
  }
}

fn check_may_send(db: State, seat: Seat, now: Moment) {
  claim fails == (seat.voice is :mentor and db.backlog(seat.id).pause(now) is not none)

  if seat.voice is :mentor and db.backlog(seat.id).pause(now) is some(pause) {
    chaperone = db.name_of(seat.conversation.chaperone_id)
    fail calls.invalid(
      "Not sent: {reason(pause)}. You can write again when {chaperone} catches up."
    )
  }
}

table reason(pause: Pause) -> Str {
  :too_many => "six of your messages are waiting to be reviewed"
  :too_old  => "one of your messages has waited a week to be reviewed"
}
