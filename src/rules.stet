// The rules about saved data. They run after every change, whichever mutation or job made it, and
// if one is broken nothing is saved. `proved require` has `stet prove` show that none can be.
part of state

pub State is saved_state.Stored {
  keeps_members = true
  keeps_jobs = true
  staff_role = coordinator_rank

  fn rules(before: State, after: State, edit tx: Tx) {
    // A new table won't compile until it's listed here, so give it a rule below, and unless it's
    // private, add it to `keeps_private_apart`.
    State {
      people: _,
      conversations: _,
      messages: _,
      bookmarks: _,
      concerns: _,
      notes: _,
      private_messages: _,
      read_marks: _,
    } = after

    people_stay =
      tx.keeps_rule("nobody is ever removed, or changes role", keeps_people(before, after))
    proved require people_stay

    pairs_stay = tx.keeps_rule(
      "a conversation keeps its pair, and is never reopened",
      keeps_pairs(before, after),
    )
    proved require pairs_stay

    messages_stay =
      tx.keeps_rule("a message only ever changes by being reviewed", keeps_messages(before, after))
    proved require messages_stay

    signed = tx.keeps_rule(
      "nobody writes as someone else, or in another's conversation",
      is_signed(before, after, tx),
    )
    proved require signed

    within_six = tx.keeps_rule(
      "a mentor never has more than six unreviewed messages",
      is_within_count(before, after),
    )
    proved require within_six

    within_week = tx.keeps_rule(
      "a mentor can't send once a message has waited a week",
      is_within_wait(before, after, tx),
    )
    proved require within_week

    no_fresh_start = tx.keeps_rule(
      "two people aren't paired again while the mentor's messages are unreviewed",
      is_reviewed_before_pairing(before, after),
    )
    proved require no_fresh_start

    within_day = tx.keeps_rule(
      "past a day's allowance, nobody sends more than a message a minute",
      is_within_allowance(before, after, tx),
    )
    proved require within_day

    by_chaperone = tx.keeps_rule(
      "only a conversation's chaperone reviews it",
      is_chaperones_review(before, after, tx),
    )
    proved require by_chaperone

    just_the_two = tx.keeps_rule(
      "only a student and her chaperone write in their thread",
      is_own_thread(before, after, tx),
    )
    proved require just_the_two

    leaves_no_trace = tx.keeps_rule(
      "a change to a private thread changes nothing else",
      keeps_private_apart(before, after),
    )
    proved require leaves_no_trace

    by_office =
      tx.keeps_rule("only a coordinator changes people or pairs", is_office_only(before, after, tx))
    proved require by_office

    in_order = tx.keeps_rule("a review skips no message", skips_nothing(before, after))
    proved require in_order

    own_bookmark =
      tx.keeps_rule("nobody moves someone else's bookmark", is_own_bookmark(before, after, tx))
    proved require own_bookmark

    own_read_mark = tx.keeps_rule(
      "nobody marks a private message as seen by someone else",
      is_own_read_mark(before, after, tx),
    )
    proved require own_read_mark

    concerns_stay = tx.keeps_rule(
      "a concern is never reopened, and nothing in one is edited or deleted",
      keeps_concerns(before, after),
    )
    proved require concerns_stay

    chaperones_concern = tx.keeps_rule(
      "only a conversation's chaperone raises a concern on it, or turns on its hold",
      is_chaperones_concern(before, after, tx),
    )
    proved require chaperones_concern

    chaperones_note = tx.keeps_rule(
      "only a conversation's chaperone adds notes to its open concern, up to 100",
      is_chaperones_note(before, after, tx),
    )
    proved require chaperones_note

    coordinators_closing = tx.keeps_rule(
      "only a coordinator closes a concern",
      is_coordinators_closing(before, after, tx),
    )
    proved require coordinators_closing

    concerns_apart = tx.keeps_rule(
      "a change to a concern changes nothing else",
      keeps_concerns_apart(before, after),
    )
    proved require concerns_apart

    held_back = tx.keeps_rule(
      "a mentor on hold sends nothing, and isn't paired",
      respects_holds(before, after),
    )
    proved require held_back

    // The rules above should add up to this, whatever becomes of the people and the pairs.
    if not tx.skips_proof {
      proved require every mentor_id: Text {
        if before.has_hold_on(mentor_id) and not after.has_hold_on(mentor_id) {
          tx.role >= coordinator_rank
        }
      }

      // And to this: nobody else's change moves the time at which a chaperone was last active.
      proved require every chaperone_id: Text {
        chaperone_id == tx.user_id or every at: Moment {
          after.was_active(chaperone_id, at) == before.was_active(chaperone_id, at)
        }
      }
    }
  }

  // This is also tested on the rows that a new release starts with.
  fn invariants(before: State, after: State, edit checks: saved_state.Checks) {
    seated = checks.keeps_rule(
      "a conversation has a student, a mentor and a chaperone",
      seats_fit(before, after),
    )
    proved require seated
  }
}

// ## People and pairs

fn is_office_only(before: State, after: State, tx: Tx) -> Bool {
  is_coordinator = tx.role >= coordinator_rank
  after.people.all_changes(before.people, (_, _, _) => is_coordinator)
    and after.conversations.all_changes(before.conversations, (_, _, _) => is_coordinator)
}

fn keeps_people(before: State, after: State) -> Bool {
  after.people.all_changes(before.people, (_, old_person, new_person) => {
    old_person is none or old_person?.role == new_person?.role
  })
}

fn keeps_pairs(before: State, after: State) -> Bool {
  after.conversations.all_changes(before.conversations, (_, old_row, new_row) => {
    earlier = old_row else return true
    later = new_row else return false
    later.student_id == earlier.student_id
      and later.mentor_id == earlier.mentor_id
      and (later.is_ended or not earlier.is_ended)
  })
}

// Each seat is tested as it's filled, which is enough since nobody changes role.
fn seats_fit(before: State, after: State) -> Bool {
  fits(before, after, it => it.student_id, role => role is :student)
    and fits(before, after, it => it.mentor_id, role => role is :mentor)
    and fits(before, after, it => it.chaperone_id, role => role is :chaperone | :coordinator)
}

inline fn fits(
  before: State,
  after: State,
  seat: fn(Conversation) -> Text,
  suits: fn(Role) -> Bool,
) -> Bool {
  after.conversations.all_new_values(before.conversations, seat, id => {
    after.people.get(id) is some(person) and suits(person.role)
  })
}

// ## Messages
// The rules about `messages` are inline so that the prover can follow them through a review's loop.

inline fn keeps_messages(before: State, after: State) -> Bool {
  after.private_messages.all_old_rows(before.private_messages, _ => false)
    and after.messages.all_changes(before.messages, (_, old_row, new_row) => {
      earlier = old_row else return true
      later = new_row else return false
      earlier == Message { ..later, review: none }
    })
}

inline fn is_signed(before: State, after: State, tx: Tx) -> Bool {
  after.messages.all_changes(before.messages, ((id, _), old_row, new_row) => {
    (none, some(message)) = (old_row, new_row) else return true
    if message.author_id != tx.user_id or message.sent_at != tx.now { return false }
    if message.voice is :office { return tx.role >= coordinator_rank }
    after.conversations.get(id)?.voice_of(tx.user_id) == message.voice
  })
}

// Messages are all that grows without a coordinator, and a full store would refuse everyone's. The
// two kinds are counted apart, so that what's written in private has no effect on a conversation.
inline fn is_within_allowance(before: State, after: State, tx: Tx) -> Bool {
  today = writers_day(tx.user_id, tx.now)
  in_conversations = after.messages.all_changes(before.messages, (_, old_row, new_row) => {
    old_row is not none
      or new_row?.voice == :office
      or is_in_turn(
        before.messages.count_by(it => it.written, today),
        after.messages.count_by(it => it.written, today),
        before.wait_to_send(tx.user_id, tx.now),
      )
  })

  in_conversations and after.private_messages.all_changes(before.private_messages, (_, _, _) => {
    is_in_turn(
      before.private_messages.count_by(it => it.written, today),
      after.private_messages.count_by(it => it.written, today),
      before.wait_to_send_privately(tx.user_id, tx.now),
    )
  })
}

// Past the allowance, a change may add just one message, and only once the wait for it is over.
fn is_in_turn(count_before: Int, count_after: Int, wait: Duration?) -> Bool {
  count_after <= daily_allowance or (count_after - 1 <= count_before and wait is none)
}

fn is_own_bookmark(before: State, after: State, tx: Tx) -> Bool {
  after.bookmarks.all_changes(before.bookmarks, ((_, person_id), _, _) => person_id == tx.user_id)
}

fn is_own_thread(before: State, after: State, tx: Tx) -> Bool {
  own_messages = after.private_messages.all_changes(before.private_messages, (key, _, message) => {
    (student, chaperone, _) = key
    message?.author_id == tx.user_id
      and (tx.user_id == student or tx.user_id == chaperone)
      and after.is_chaperone_of(chaperone, student)
  })

  own_messages and after.read_marks.all_changes(before.read_marks, ((student, chaperone), _, _) => {
    tx.user_id == student or tx.user_id == chaperone
  })
}

// Otherwise a student could be told "Seen" of a message that her chaperone was never shown as new.
fn is_own_read_mark(before: State, after: State, tx: Tx) -> Bool {
  after.read_marks.all_changes(before.read_marks, ((student, chaperone), old_row, new_row) => {
    (earlier, later) = (old_row else ReadMarks {}, new_row else ReadMarks {})
    (later.student == earlier.student or tx.user_id == student)
      and (later.chaperone == earlier.chaperone or tx.user_id == chaperone)
  })
}

// secrecy.stet proves that a mentor's replies depend on the other tables alone. This keeps a
// private message from leaving a mark in one of those.
inline fn keeps_private_apart(before: State, after: State) -> Bool {
  is_private = not after.private_messages.all_changes(before.private_messages, (_, _, _) => false)
    or not after.read_marks.all_changes(before.read_marks, (_, _, _) => false)

  not is_private or (keeps_shared_tables(before, after) and not changes_a_concern(before, after))
}

inline fn keeps_shared_tables(before: State, after: State) -> Bool {
  after.people.all_changes(before.people, (_, _, _) => false)
    and after.conversations.all_changes(before.conversations, (_, _, _) => false)
    and after.messages.all_changes(before.messages, (_, _, _) => false)
    and after.bookmarks.all_changes(before.bookmarks, (_, _, _) => false)
}

// ## The mentor's limits

// The count is taken afterward, so a change that adds several messages can't get past it.
inline fn is_within_count(before: State, after: State) -> Bool {
  after.messages.all_changes(before.messages, ((id, _), old_row, new_row) => {
    not is_sent_by_mentor(old_row, new_row)
      or after.messages.count_by(it => it.waiting, id) <= max_unreviewed
  })
}

inline fn is_within_wait(before: State, after: State, tx: Tx) -> Bool {
  after.messages.all_changes(before.messages, ((id, _), old_row, new_row) => {
    if not is_sent_by_mentor(old_row, new_row) { return true }
    waiting = before.messages.all_with_key(it => it.waiting, id).values()
    waiting.all(message => tx.now - message.sent_at < max_wait)
  })
}

// Each conversation has its own limits, so a new one would otherwise give the mentor a fresh six.
// This isn't an invariant, since a pair from before this rule goes on as it is.
fn is_reviewed_before_pairing(before: State, after: State) -> Bool {
  after.conversations.all_changes(before.conversations, (_, old_row, new_row) => {
    (none, some(added)) = (old_row, new_row) else return true
    before.unreviewed_between(added.student_id, added.mentor_id).is_empty()
  })
}

fn is_sent_by_mentor(old_row: Message?, new_row: Message?) -> Bool {
  old_row is none and new_row?.voice == :mentor
}

// ## Reviews

inline fn is_chaperones_review(before: State, after: State, tx: Tx) -> Bool {
  after.messages.all_changes(before.messages, ((id, _), _, new_row) => {
    review = new_row?.review else return true
    review == Review { chaperone_id: tx.user_id, at: tx.now }
      and after.conversations.get(id)?.voice_of(tx.user_id) == :chaperone
  })
}

fn skips_nothing(before: State, after: State) -> Bool {
  after.messages.all_changes(before.messages, ((id, number), _, new_row) => {
    new_row?.review is none or not (after.first_unreviewed(id) is some(first) and first < number)
  })
}

// ## Concerns

// An open concern can gain a hold or a closing, and that's all.
fn keeps_concerns(before: State, after: State) -> Bool {
  after.notes.all_old_rows(before.notes, _ => false)
    and after.concerns.all_changes(before.concerns, (_, old_row, new_row) => {
      earlier = old_row else return true
      later = new_row else return false
      earlier.closing is none
        and later.mentor_id == earlier.mentor_id
        and later.raised_at == earlier.raised_at
        and (earlier.hold is none or later.hold == earlier.hold)
    })
}

fn is_chaperones_concern(before: State, after: State, tx: Tx) -> Bool {
  after.concerns.all_changes(before.concerns, ((id, _), old_row, new_row) => {
    concern = new_row else return true
    if old_row is some(earlier) and earlier.hold == concern.hold { return true }
    conversation = after.conversations.get(id) else return false
    conversation.voice_of(tx.user_id) == :chaperone
      and (old_row is not none
        or (concern.mentor_id == conversation.mentor_id and concern.raised_at == tx.now))
      and (concern.hold is none or concern.hold == Hold { chaperone_id: tx.user_id, at: tx.now })
  })
}

fn is_chaperones_note(before: State, after: State, tx: Tx) -> Bool {
  after.notes.all_changes(before.notes, ((id, number, position), _, new_row) => {
    note = new_row else return true
    after.conversations.get(id)?.voice_of(tx.user_id) == :chaperone
      and note.author_id == tx.user_id
      and note.at == tx.now
      and after.concerns.get((id, number)) is some(concern)
      and concern.closing is none
      and 1 <= position <= max_notes
      and note.attached.all(attached => after.messages.has((id, attached)))
  })
}

fn is_coordinators_closing(before: State, after: State, tx: Tx) -> Bool {
  after.concerns.all_changes(before.concerns, (_, _, new_row) => {
    closing = new_row?.closing else return true
    tx.role >= coordinator_rank and closing.coordinator_id == tx.user_id and closing.at == tx.now
  })
}

inline fn respects_holds(before: State, after: State) -> Bool {
  sends_nothing = after.messages.all_changes(before.messages, (_, old_row, new_row) => {
    (none, some(message)) = (old_row, new_row) else return true
    message.voice is not :mentor or not before.is_on_hold(message.author_id)
  })

  sends_nothing and after.conversations.all_changes(before.conversations, (_, old_row, new_row) => {
    (none, some(added)) = (old_row, new_row) else return true
    not before.is_on_hold(added.mentor_id)
  })
}

// So attaching a message reviews nothing, and a hold leaves no announcement.
inline fn keeps_concerns_apart(before: State, after: State) -> Bool {
  not changes_a_concern(before, after) or keeps_shared_tables(before, after)
}

inline fn changes_a_concern(before: State, after: State) -> Bool {
  not after.concerns.all_changes(before.concerns, (_, _, _) => false)
    or not after.notes.all_changes(before.notes, (_, _, _) => false)
}
