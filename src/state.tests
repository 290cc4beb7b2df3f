// These tests break each rule in rules.stet on purpose. The mutations never do, so nothing else
// would notice if a rule were weakened or removed.

const trio = Conversation { student_id: "asha", mentor_id: "mary", chaperone_id: "grace" }

fn sample_state() -> State {
  var sample = State {}
  sample.people.insert("asha", Person { name: "Asha", role: :student })
  sample.people.insert("mary", Person { name: "Mary", role: :mentor })
  sample.people.insert("grace", Person { name: "Grace", role: :chaperone })
  sample.people.insert("office", Person { name: "Office", role: :coordinator })
  sample.people.insert("neema", Person { name: "Neema", role: :student })
  sample.conversations.insert("c", trio)
  sample
}

// Returns whether the rules let `user_id` make this edit.
fn is_allowed(
  user_id: Str,
  before: State = sample_state(),
  now: Moment = Moment.epoch(),
  make_edit: fn(edit State),
) -> Bool {
  rank = before.people.get(user_id)?.role.rank() else 0
  var after = copy before, tx = saved_state.fake_tx(user_id, now, rank)
  make_edit(edit after)
  saved_state.run_rules(before, after, edit tx)
  tx.broken_rule is none
}

test "only a coordinator changes people or pairs" {
  renamed = Person { name: "Grace", role: :mentor }
  expect is_allowed("office", db => db.people.put("mary", renamed))
  expect not is_allowed(each("mary", "grace"), db => db.people.put("mary", renamed))

  another = Conversation { ..trio, student_id: "neema" }
  expect is_allowed("office", db => db.conversations.put("d", another))
  expect not is_allowed(each("mary", "grace"), db => db.conversations.put("d", another))
}

test "nobody is ever removed, or changes role" {
  promoted = Person { name: "Mary", role: :chaperone }
  expect not is_allowed("office", db => db.people.put("mary", promoted))
  expect not is_allowed("office", db => db.people.remove(each("asha", "mary", "grace", "neema")))
}

test "a conversation keeps its pair, and is never reopened" {
  moved = Conversation { ..trio, student_id: "neema" }
  expect not is_allowed("office", db => db.conversations.put("c", moved))
  expect not is_allowed("office", db => db.conversations.remove("c"))

  var ended = sample_state()
  ended.conversations.put("c", Conversation { ..trio, is_ended: true })
  expect not is_allowed("office", ended, db => db.conversations.put("c", trio))
  expect not is_allowed(
    "mary",
    ended,
    db => db.messages.put(("c", 1), message_from("mary", :mentor)),
  )
}

test "a conversation has a student, a mentor and a chaperone" {
  unfit = each(
    Conversation { student_id: "grace", mentor_id: "mary", chaperone_id: "office" },
    Conversation { student_id: "neema", mentor_id: "asha", chaperone_id: "grace" },
    Conversation { student_id: "neema", mentor_id: "mary", chaperone_id: "mary" },
    Conversation { student_id: "neema", mentor_id: "mary", chaperone_id: "nobody" },
  )
  expect not is_allowed("office", db => db.conversations.put("d", unfit))
}

fn message_from(author_id: Str, voice: Voice, sent_at: Moment = Moment.epoch()) -> Message {
  Message { author_id, voice, text: "Habari", sent_at, receipt: "r" }
}

// The sample, once Mary has sent this many messages.
fn with_waiting(count: Int) -> State {
  var sample = sample_state()
  for number in 1..=count {
    sample.messages.insert(("c", number), message_from("mary", :mentor))
  }

  sample
}

test "a message only ever changes by being reviewed" {
  edited = Message { ..message_from("mary", :mentor), text: "Nothing" }
  user = each("mary", "grace", "office")
  expect not is_allowed(user, with_waiting(1), db => db.messages.put(("c", 1), edited))
  expect not is_allowed(user, with_waiting(1), db => db.messages.remove(("c", 1)))
}

test "nobody writes as someone else, or in another's conversation" {
  expect is_allowed("asha", db => db.messages.put(("c", 1), message_from("asha", :student)))
  (user, forged) = each(
    ("mary", message_from("asha", :mentor)),
    ("mary", message_from("mary", :student)),
    ("mary", message_from("mary", :mentor, Moment.epoch() + 1h)),
    ("mary", message_from("mary", :office)),
    ("neema", message_from("neema", :student)),
  )
  expect not is_allowed(user, db => db.messages.put(("c", 1), forged))
}

test "a mentor never has more than six unreviewed messages, even from one change" {
  (earlier, added) = (each(0..=6), each(1..=7))
  is_saved = is_allowed("mary", with_waiting(earlier), db => {
    for i in 1..=added {
      db.messages.insert(("c", earlier + i), message_from("mary", :mentor))
    }
  })

  expect is_saved == (earlier + added <= 6)
}

test "a mentor can't send once a message has waited a week" {
  (wait, expected) = each((168h - 1ms, true), (168h, false))
  now = Moment.epoch() + wait
  next = message_from("mary", :mentor, now)
  expect is_allowed("mary", with_waiting(1), now, db => db.messages.put(("c", 2), next)) == expected
}

test "two people aren't paired again while the mentor's messages are unreviewed" {
  var ended = with_waiting(1)
  ended.conversations.put("c", Conversation { ..trio, is_ended: true })
  again = Conversation { ..trio, chaperone_id: each("grace", "office") }
  expect not is_allowed("office", ended, db => db.conversations.put("d", again))

  // A pair from before this rule goes on.
  var older = copy ended
  older.conversations.put("d", trio)
  expect is_allowed("mary", older, db => db.messages.put(("d", 1), message_from("mary", :mentor)))
  expect is_allowed("office", older, db => db.conversations.put("d", again))

  review(edit ended, 1, "grace")
  ended.messages.insert(("c", 2), message_from("asha", :student))
  expect is_allowed("office", ended, db => db.conversations.put("d", again))
}

test "past a day's allowance of either kind, nobody sends more than a message a minute" {
  // The epoch is 03:00 in Tanzania, so the next day begins 21 hours later.
  last = Moment.epoch() + each(0s, 21h - 30s)
  (earlier, gap, added) = (each(1_999, 2_000), each(30s - 1ms, 30s, 1m - 1ms, 1m), each(1, 2))
  (was_private, is_private, user) = (each(true, false), each(true, false), each("asha", "grace"))
  var before = sample_state()
  for number in 1..=earlier { write(edit before, "asha", was_private, number, last) }

  now = last + gap
  is_counted = now < Moment.epoch() + 21h and is_private == was_private and user == "asha"
  is_over = is_counted and earlier + added > 2_000 and (gap < 1m or added > 1)
  is_saved = is_allowed(user, before, now, db => {
    for i in 1..=added { write(edit db, user, is_private, earlier + i, now) }
  })

  expect is_saved != is_over
}

fn write(edit db: State, author_id: Str, is_private: Bool, number: Int, sent_at: Moment) {
  if is_private {
    message = PrivateMessage { author_id, text: "Habari", sent_at }
    db.private_messages.insert(("asha", "grace", number), message)
  } else {
    voice = trio.voice_of(author_id) else panic("she's in the conversation")
    db.messages.insert(("c", number), message_from(author_id, voice, sent_at))
  }
}

test "nothing about a message or its place says what its receipt is" {
  var receipts = Set<Text>(), tx = saved_state.fake_tx("mary", Moment.epoch())
  for _ in 0..20 {
    var db = with_waiting(1)
    db.add_message(edit tx, "c", :mentor, "Habari")
    receipts.add(db.message("c", 2).receipt)
  }

  expect receipts.size == 20
}

fn review(edit db: State, number: Int, chaperone_id: Str) {
  _ = db.messages.update(("c", number), message => {
    message.review = Review { chaperone_id, at: Moment.epoch() }
  })
}

test "only a conversation's chaperone reviews it" {
  expect is_allowed("grace", with_waiting(1), db => review(edit db, 1, "grace"))
  other = each("mary", "asha", "office")
  expect not is_allowed(other, with_waiting(1), db => review(edit db, 1, other))
  expect not is_allowed(other, with_waiting(1), db => review(edit db, 1, "grace"))
  expect not is_allowed("mary", db => {
    db.messages.insert(("c", 1), message_from("mary", :mentor))
    review(edit db, 1, "mary")
  })
}

test "a review skips no message, and isn't undone" {
  expect not is_allowed("grace", with_waiting(2), db => review(edit db, 2, "grace"))

  var reviewed = with_waiting(1)
  review(edit reviewed, 1, "grace")
  unreviewed = message_from("mary", :mentor)
  expect not is_allowed("grace", reviewed, db => db.messages.put(("c", 1), unreviewed))
}

fn whisper(edit db: State, author_id: Str, chaperone_id: Text = "grace") {
  message = PrivateMessage { author_id, text: "From {author_id}", sent_at: Moment.epoch() }
  db.private_messages.put(("asha", chaperone_id, 1), message)
}

test "only a student and her chaperone write in their thread" {
  for user in ["asha", "grace"] { expect is_allowed(user, db => whisper(edit db, user)) }
  expect not is_allowed("grace", db => whisper(edit db, "asha"))
  other = each("mary", "neema", "office")
  expect not is_allowed(other, db => whisper(edit db, other))
  expect not is_allowed(other, db => whisper(edit db, other, chaperone_id: other))
  expect not is_allowed(other, db => db.read_marks.put(("asha", "grace"), ReadMarks {}))
}

test "a private message is never edited or deleted" {
  var before = sample_state()
  whisper(edit before, "asha")
  expect not is_allowed("grace", before, db => whisper(edit db, "grace"))
  expect not is_allowed("asha", before, db => db.private_messages.remove(("asha", "grace", 1)))
}

test "a change to a private thread changes nothing else" {
  var before = with_waiting(1)
  before.conversations.put("c", Conversation { ..trio, chaperone_id: "office" })
  (touches_thread, other_edit) = (each(0..3), each(0..5))
  is_saved = is_allowed("office", before, db => {
    match touches_thread {
      1 => whisper(edit db, "office", chaperone_id: "office")
      2 => db.read_marks.put(("asha", "office"), ReadMarks {})
      else => {}
    }

    match other_edit {
      0 => db.people.put("asha", Person { name: "Asha (worried)", role: :student })
      1 => db.conversations.put("d", Conversation { ..trio, student_id: "neema" })
      2 => review(edit db, 1, "office")
      3 => db.concerns.put(("c", 1), raised)
      else => db.bookmarks.put(("c", "office"), 1)
    }
  })

  expect is_saved == (touches_thread == 0)
}

test "nobody moves someone else's bookmark" {
  expect is_allowed("asha", db => db.bookmarks.put(("c", "asha"), 1))
  expect not is_allowed("mary", db => db.bookmarks.put(("c", "asha"), 1))
}

test "nobody marks a private message as seen by someone else" {
  (user, reader) = (each("asha", "grace"), each("asha", "grace"))
  marks = if reader == "asha" { ReadMarks { student: 1 } } else { ReadMarks { chaperone: 1 } }
  expect is_allowed(user, db => db.read_marks.put(("asha", "grace"), marks)) == (user == reader)
}

// ## Concerns

const raised = Concern { mentor_id: "mary", raised_at: Moment.epoch() }
const held = Concern { ..raised, hold: hold_by("grace") }

fn hold_by(chaperone_id: Str) -> Hold { Hold { chaperone_id, at: Moment.epoch() } }

fn closed(
  concern: Concern,
  coordinator_id: Str = "office",
  outcome: OutcomeText = "Done",
) -> Concern {
  Concern { ..concern, closing: Closing { coordinator_id, at: Moment.epoch(), outcome } }
}

fn note_by(author_id: Str) -> Note {
  Note { author_id, text: "Please look", attached: [1], at: Moment.epoch() }
}

// The sample, once Mary has sent a message and Grace has raised this concern about it.
fn with_concern(concern: Concern) -> State {
  var sample = with_waiting(1)
  sample.concerns.insert(("c", 1), concern)
  sample.notes.insert(("c", 1, 1), note_by("grace"))
  sample
}

test "a concern is never reopened, and nothing in one is edited or deleted" {
  user = each("grace", "office")
  (earlier, later) = each(
    (held, raised),
    (held, closed(raised)),
    (held, Concern { ..held, mentor_id: "asha" }),
    (held, Concern { ..held, raised_at: Moment.epoch() + 1h }),
    (Concern { ..raised, hold: hold_by("halima") }, held),
    (closed(held), held),
    (closed(held), closed(held, outcome: "Another")),
  )
  before = with_concern(earlier)
  expect not is_allowed(user, before, db => db.concerns.put(("c", 1), later))
  expect not is_allowed(user, before, db => db.concerns.remove(("c", 1)))
  expect not is_allowed(user, before, db => db.notes.remove(("c", 1, 1)))
  edited = Note { ..note_by(user), text: "Nothing" }
  expect not is_allowed(user, before, db => db.notes.put(("c", 1, 1), edited))
}

test "only a conversation's chaperone raises a concern on it, or turns on its hold" {
  user = each("grace", "mary", "asha", "office")
  own_hold = Concern { ..raised, hold: hold_by(user) }
  for (before, concern) in [(sample_state(), raised), (with_concern(raised), own_hold)] {
    expect is_allowed(user, before, db => db.concerns.put(("c", 1), concern)) == (user == "grace")
  }

  forged = each(
    Concern { ..raised, mentor_id: "asha" },
    Concern { ..raised, raised_at: Moment.epoch() + 1h },
    Concern { ..raised, hold: hold_by("office") },
  )
  expect not is_allowed(user, db => db.concerns.put(("c", 1), forged))
}

test "only a conversation's chaperone adds notes to its open concern, up to 100" {
  (before, note) = (with_concern(raised), note_by("grace"))
  expect is_allowed("grace", before, db => db.notes.put(("c", 1, 100), note))
  expect not is_allowed(
    "grace",
    with_concern(closed(raised)),
    db => db.notes.put(("c", 1, 2), note),
  )
  (user, key, unfit) = each(
    ("office", ("c", 1, 2), note_by("office")),
    ("grace", ("c", 1, 2), note_by("office")),
    ("grace", ("c", 1, 2), Note { ..note, at: Moment.epoch() + 1h }),
    ("grace", ("c", 1, 2), Note { ..note, attached: [1, 2] }),
    ("grace", ("c", 1, 101), note),
    ("grace", ("c", 2, 1), note),
  )
  expect not is_allowed(user, before, db => db.notes.put(key, unfit))
}

test "only a coordinator closes a concern" {
  (user, signer) = (each("grace", "mary", "office"), each("grace", "mary", "office"))
  expect is_allowed(user, with_concern(held), db => db.concerns.put(("c", 1), closed(held, signer)))
    == (user == "office" and signer == "office")
}

test "a change to a concern changes nothing else" {
  (touches_concern, other_edit) = (each(0..3), each(0..2))
  is_saved = is_allowed("grace", with_concern(raised), db => {
    match touches_concern {
      1 => db.concerns.put(("c", 1), held)
      2 => db.notes.put(("c", 1, 2), note_by("grace"))
      else => {}
    }

    match other_edit {
      0 => review(edit db, 1, "grace")
      else => db.messages.put(("c", 2), message_from("grace", :chaperone))
    }
  })

  expect is_saved == (touches_concern == 0)
}

test "a mentor on hold sends nothing, and isn't paired" {
  (concern, is_free) = each((held, false), (raised, true), (closed(held), true))
  var before = with_concern(concern)
  before.conversations.put("c", Conversation { ..trio, is_ended: each(false, true) })
  another = Conversation { ..trio, student_id: "neema" }
  expect is_allowed("office", before, db => db.conversations.put("d", another)) == is_free

  before.conversations.put("d", another)
  for (user, voice) in [("mary", Voice.mentor), ("neema", :student), ("grace", :chaperone)] {
    expect is_allowed(user, before, db => db.messages.put(("d", 1), message_from(user, voice)))
      == (is_free or voice is not :mentor)
  }
}
