// A chaperone raises a concern on a conversation, and a coordinator closes it.
import calls { Seen }
import server/backend { Staff, Tx, User }
import ../share/limits { max_notes }
import ./access { is_chaperone, is_coordinator, may_raise, sees_concerns }
import ./people { Who }
import ./reminders
import ./state { Closing, Concern, ConcernKey, Hold, Note, State, Voice }

pub type Attached = state.Attached
pub type NoteText = state.NoteText
pub type OutcomeText = state.OutcomeText

// ## Raising

// Returns the concern's number in its conversation.
export mutation raise(
  user: User,
  edit db: State,
  edit tx: Tx,
  id: Text,
  text: NoteText,
  attached: Attached,
  with_hold: Bool,
) -> Int {
  // The rules would all hold if every concern were refused, so this says exactly when one is.
  spec has_open = any number: Int { (old db).is_open((id, number)) }
  claim succeeds
    == (may_raise(old db, user.id, id) and not has_open and all_exist(old db, id, attached))
  claim if succeeds {
    db.is_open((id, result))
      and db.notes.row((id, result, 1)) == Note { author_id: user.id, text, attached, at: tx.now }
  }

  // It puts that conversation's mentor on hold if she asked it to, and never anyone else.
  claim if succeeds {
    every person_id: Text {
      is_asked = with_hold and db.conversations.row(id)?.mentor_id == person_id
      db.is_on_hold(person_id) == (is_asked or (old db).is_on_hold(person_id))
    }
  }

  conversation = access.chaperoned(db, user, id)
  if db.concerns.find(it => it.open, id) is not none {
    fail calls.invalid("This conversation already has an open concern. Add your note to that.")
  }

  check_attached(db, id, attached)
  number = db.concerns.count_under(id) + 1
  hold = if with_hold { Hold { chaperone_id: user.id, at: tx.now } } else { none }
  db.concerns.insert((id, number), Concern {
    mentor_id: conversation.mentor_id,
    raised_at: tx.now,
    hold,
  })

  db.notes.insert((id, number, 1), Note { author_id: user.id, text, attached, at: tx.now })
  reminders.alert_coordinators(db, edit tx)
  number
}

export mutation add_note(
  user: User,
  edit db: State,
  edit tx: Tx,
  id: Text,
  number: Int,
  text: NoteText,
  attached: Attached,
) {
  spec earlier_count = (old db).notes.count_under((id, number))
  claim succeeds
    == (may_raise(old db, user.id, id)
      and (old db).is_open((id, number))
      and earlier_count < 100
      and all_exist(old db, id, attached))
  claim if succeeds {
    note = Note { author_id: user.id, text, attached, at: tx.now }
    db.notes.row((id, number, earlier_count + 1)) == note
  }

  _ = still_open(db, user, id, number)
  count = db.notes.count_under((id, number))
  if count >= max_notes {
    fail calls.invalid("A concern can't have more than {max_notes} notes.")
  }

  check_attached(db, id, attached)
  db.notes.insert((id, number, count + 1), Note { author_id: user.id, text, attached, at: tx.now })
}

// A hold that's already on stays as it is, and nobody is mailed again.
export mutation turn_on_hold(user: User, edit db: State, edit tx: Tx, id: Text, number: Int) {
  claim succeeds == (may_raise(old db, user.id, id) and (old db).is_open((id, number)))
  claim if succeeds {
    db.concerns.row((id, number)) is some(held) and db.is_on_hold(held.mentor_id)
  }

  concern = still_open(db, user, id, number)
  if concern.hold is not none { return }
  hold = Hold { chaperone_id: user.id, at: tx.now }
  db.concerns.put((id, number), Concern { ..concern, hold })
  reminders.alert_coordinators(db, edit tx)
}

fn still_open(db: State, user: User, id: Text, number: Int) -> Concern {
  _ = access.chaperoned(db, user, id)
  concern = access.concern(db, user, id, number)
  if concern.closing is not none {
    fail calls.invalid("That concern has been closed. If you're still worried, raise a new one.")
  }

  concern
}

spec fn all_exist(db: State, id: Text, numbers: [Int]) -> Bool {
  every number in numbers { db.messages.row((id, number)) is not none }
}

fn check_attached(db: State, id: Text, attached: [Int]) {
  if not attached.all(number => db.messages.has((id, number))) {
    fail calls.invalid("Only this conversation's own messages can be attached.")
  }
}

// ## Reading

fn who(db: State, id: Text) -> Who { Who { id, name: db.name_of(id) } }

pub data Stamp { by: Who, at: Moment }
pub data Outcome { stamp: Stamp, text: Text }

pub data Summary {
  id: Text,
  number: Int,
  student: Who,
  mentor: Who,
  chaperone: Who,
  raised_at: Moment,
  hold: Stamp?,
  closed_at: Moment?,
}

fn summary(db: State, key: ConcernKey, concern: Concern) -> Summary {
  conversation = db.conversations.get(key.0) else panic("a conversation is never removed")
  Summary {
    id: key.0,
    number: key.1,
    student: who(db, conversation.student_id),
    mentor: who(db, conversation.mentor_id),
    chaperone: who(db, conversation.chaperone_id),
    raised_at: concern.raised_at,
    hold: concern.hold.map(hold => Stamp { by: who(db, hold.chaperone_id), at: hold.at }),
    closed_at: concern.closing?.at,
  }
}

// Gives the latest first, which is the only one that may be open.
export query in_conversation(user: User, db: State, id: Text) -> List<Summary> {
  claim succeeds == may_raise(db, user.id, id)
  claim if succeeds {
    every row in result { row.id == id }
  }

  _ = access.chaperoned(db, user, id)
  db.concerns.all()
    .under(id)
    .reversed()
    .to_list()
    .map(((key, concern)) => summary(db, key, concern))
}

pub data NoteEntry { key position: Int, stamp: Stamp, text: Text, has_attached: Bool }

// Only a coordinator gets `deciding`, which would tell a chaperone of a concern that isn't hers.
pub data Details {
  summary: Summary,
  notes: List<NoteEntry>,
  outcome: Outcome?,
  is_chaperone: Bool,
  deciding: Deciding?,
}

export query open(user: User, db: State, id: Text, number: Int) -> Details {
  claim succeeds == (sees_concerns(db, user.id, id) and db.concerns.row((id, number)) is not none)
  claim if succeeds {
    (result.deciding is not none) == (db.people.row(user.id)?.role == :coordinator)
  }

  // What a coordinator decides on is what she's sent.
  claim if succeeds and result.deciding is some(shown) {
    shown.basis.notes == result.notes.size
      and shown.basis.has_hold == (result.summary.hold is not none)
  }

  concern = access.concern(db, user, id, number)
  notes = db.notes.all().under((id, number)).to_list()
  Details {
    summary: summary(db, (id, number), concern),
    notes: notes.map(((key, note)) => NoteEntry {
      position: key.2,
      stamp: Stamp { by: who(db, note.author_id), at: note.at },
      text: note.text,
      has_attached: not note.attached.is_empty(),
    }),
    outcome: concern.closing.map(closing => Outcome {
      stamp: Stamp { by: who(db, closing.coordinator_id), at: closing.at },
      text: closing.outcome,
    }),
    is_chaperone: is_chaperone(db, user.id, id),
    deciding: if is_coordinator(db, user.id) { deciding(db, (id, number), concern) } else { none },
  }
}

pub data Quote { key number: Int, stamp: Stamp, voice: Voice, text: Text }

// Gives one note's messages, in the order that they were sent. They aren't part of `open`, since a
// concern's may come to 16 MB, and an open page has that run again after every change.
export query attached(user: User, db: State, id: Text, number: Int, position: Int) -> List<Quote> {
  // This is the only way that a coordinator reads a message, and it shows none that isn't attached.
  claim if succeeds { sees_concerns(db, user.id, id) }
  claim if succeeds {
    every quote in result {
      db.notes.row((id, number, position)) is some(note)
        and note.attached.has(quote.number)
        and db.messages.row((id, quote.number))?.text == quote.text
    }
  }

  _ = access.concern(db, user, id, number)
  note = db.notes.get((id, number, position)) else fail calls.not_found()
  Set.of(note.attached).into_list().sorted().map(quoted => {
    message = db.message(id, quoted)
    stamp = Stamp { by: who(db, message.author_id), at: message.sent_at }
    Quote { number: quoted, stamp, voice: message.voice, text: message.text }
  })
}

// ## Deciding

export query open_count(_: Staff, db: State) -> Int { db.open_concern_count() }

export query list(_: Staff, db: State) -> List<Summary> {
  in_order(db.concerns.all().to_list().map(((key, concern)) => summary(db, key, concern)))
}

// Open ones with a hold, then other open ones, each oldest first, and then the latest closed.
fn in_order(rows: [Summary]) -> List<Summary> {
  claim is_permutation(result, rows)

  // An open concern is never below a closed one, nor one with a hold below one without.
  claim every later in 0..result.size {
    every earlier in 0..later {
      if result[later].closed_at is none {
        result[earlier].closed_at is none
          and (result[later].hold is none or result[earlier].hold is not none)
      }
    }
  }

  rows.sorted_by(row => match row.closed_at {
    none => (if row.hold is not none { 0 } else { 1 }, row.raised_at.ms())
    some(closed_at) => (2, -closed_at.ms())
  })
}

// What a coordinator has seen of a concern when she closes it. Notes are only ever added, so
// counting them is enough.
pub data Basis { id: Text, number: Int, notes: Int, has_hold: Bool, ends_hold: Bool }

// `stays_on_hold` is whether another concern would keep the mentor on hold.
pub data Deciding { basis: Basis, stays_on_hold: Bool }

fn deciding(db: State, key: ConcernKey, concern: Concern) -> Deciding {
  has_hold = concern.hold is not none
  own_holds = if has_hold and concern.closing is none { 1 } else { 0 }
  stays_on_hold = db.concerns.count_by(it => it.holding, concern.mentor_id) > own_holds
  basis = Basis {
    id: key.0,
    number: key.1,
    notes: db.notes.count_under(key),
    has_hold,
    ends_hold: own_holds == 1 and not stays_on_hold,
  }

  Deciding { basis, stays_on_hold }
}

export mutation close(
  _: Staff,
  edit db: State,
  edit tx: Tx,
  seen: Seen<Basis>,
  outcome: OutcomeText,
) {
  spec basis = seen.value
  spec seen_key = (basis.id, basis.number)
  claim if succeeds {
    (old db).is_open(seen_key)
      and (old db).notes.count_under(seen_key) == basis.notes
      and ((old db).concerns.row(seen_key)?.hold is not none) == basis.has_hold
      and db.concerns.row(seen_key)?.closing?.outcome == outcome
  }

  // It ends a hold just when the dialog said that it would, and never anyone else's.
  claim if succeeds {
    every person_id: Text {
      was_told = basis.ends_hold and db.concerns.row(seen_key)?.mentor_id == person_id
      db.is_on_hold(person_id) == ((old db).is_on_hold(person_id) and not was_told)
    }
  }

  key = (seen.value.id, seen.value.number)
  concern = db.concerns.get(key) else fail calls.not_found()
  if concern.closing is not none {
    fail calls.invalid("Your outcome wasn't saved, since this concern has already been closed.")
  }

  current = deciding(db, key, concern).basis
  seen.check_unchanged(current, message: what_changed(seen.value, current))
  closing = Closing { coordinator_id: tx.user_id, at: tx.now, outcome }
  db.concerns.put(key, Concern { ..concern, closing })
}

fn what_changed(seen: Basis, current: Basis) -> Str {
  if seen.has_hold != current.has_hold {
    "Not closed: the chaperone has just turned on the hold. Look again before you decide."
  } else if seen.notes != current.notes {
    "Not closed: the chaperone has just added a note. Read it before you decide."
  } else {
    "Not closed: another concern has just changed whether this would end the mentor's hold."
  }
}
