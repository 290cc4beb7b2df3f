// What a coordinator does with conversations. Nothing here shows a message.
import calls { Seen }
import codec
import server/backend { After, Now, Staff, Tx }
import ./pace { Standing }
import ./queue
import ./reviews
import ../share/roles { Role }
import ./state { Conversation, MessageText, State }

// What a coordinator has seen of a conversation when she decides to change it.
pub data Assignment { key id: Text, chaperone_id: Text, is_ended: Bool }

fn Assignment.of(id: Text, conversation: Conversation) -> Assignment {
  Assignment { id, chaperone_id: conversation.chaperone_id, is_ended: conversation.is_ended }
}

pub data Pair {
  key id: Text,
  assignment: Assignment,
  is_chaperone_disabled: Bool,
  is_on_hold: Bool,
  student_id: Text,
  mentor_id: Text,
  student: Text,
  mentor: Text,
  chaperone: Text,
  standing: Standing,
  unreviewed: Int,
  last_review: Moment?,
}

// Gives those on hold, and then those that are closest to stopping.
export query list(_: Staff, db: State, now: Now) -> List<Pair> {
  claim succeeds
    and is_permutation(result.map(pair => pair.id), db.conversations.entries().map(row => row.0))
  claim succeeds and queue.is_closest_first(db, result.map(pair => pair.id), now)

  queue.closest_first(db, db.conversations.all().keys(), now).map(id => {
    conversation = db.conversations.get(id) else panic("it has just been listed")
    Pair {
      id,
      assignment: Assignment.of(id, conversation),
      is_chaperone_disabled: active_role(db, conversation.chaperone_id) is none,
      is_on_hold: db.is_conversation_on_hold(id),
      student_id: conversation.student_id,
      mentor_id: conversation.mentor_id,
      student: db.name_of(conversation.student_id),
      mentor: db.name_of(conversation.mentor_id),
      chaperone: db.name_of(conversation.chaperone_id),
      standing: db.backlog(id).standing(now),
      unreviewed: db.unreviewed_count(id),
      last_review: reviews.last_review(db, id)?.at,
    }
  })
}

// The id is random, since one from `tx.new_id` starts with a counter. That would tell a mentor how
// much else had been saved, private messages included.
export mutation add(
  _: Staff,
  student_id: Text,
  mentor_id: Text,
  chaperone_id: Text,
) -> After<Pairing, Text> {
  conversation = Conversation { student_id, mentor_id, chaperone_id }
  After(Pairing { id: codec.hex(Random.bytes(12)), conversation })
}

data Pairing { id: Text, conversation: Conversation }

Pairing is backend.Change {
  fn save(self, _: Staff, edit db: State, edit _tx: Tx) -> Text {
    Conversation { student_id, mentor_id, chaperone_id, .. } = @conversation
    if active_role(db, student_id) != :student {
      fail calls.invalid("Choose a student whose account isn't disabled.", field: "student_id")
    }

    if active_role(db, mentor_id) != :mentor {
      fail calls.invalid("Choose a mentor whose account isn't disabled.", field: "mentor_id")
    }

    if db.is_on_hold(mentor_id) {
      fail calls.invalid(
        "{db.name_of(mentor_id)} is on hold, so can't be paired.",
        field: "mentor_id",
      )
    }

    check_chaperone(db, chaperone_id)
    if db.conversations.find(it => it.pair, (student_id, mentor_id)) is not none {
      fail calls.invalid("Those two are already paired.")
    }

    check_reviewed(db, student_id, mentor_id)
    db.conversations.insert(@id, @conversation)
    @id
  }
}

fn check_reviewed(db: State, student_id: Text, mentor_id: Text) {
  // The rules would all hold if every pairing were refused, so this says exactly when one is.
  claim fails == db.has_unreviewed_between(student_id, mentor_id)

  earlier = db.unreviewed_between(student_id, mentor_id)
  if earlier.is_empty() { return }

  // Two people who were paired again before this was refused may have several, each with its own
  // chaperone.
  var chaperones = List<Text>()
  for id in Set.of(earlier.map(it => it.chaperone_id)) { chaperones.push(db.name_of(id)) }
  (student, mentor) = (db.name_of(student_id), db.name_of(mentor_id))
  fail calls.invalid(
    "They can't be paired again until {mentor}'s earlier messages to {student} have been reviewed by {chaperones.join(" and ")}."
  )
}

// The new chaperone takes over whatever is unreviewed, so a paused conversation stays paused.
export mutation hand_over(
  _: Staff,
  edit db: State,
  edit tx: Tx,
  seen: Seen<Assignment>,
  chaperone_id: Text,
) {
  (id, conversation) = (seen.value.id, as_seen(db, seen))
  check_chaperone(db, chaperone_id)
  (from, to) = (db.name_of(conversation.chaperone_id), db.name_of(chaperone_id))
  if chaperone_id == conversation.chaperone_id {
    fail calls.invalid("{to} is already the chaperone.", field: "chaperone_id")
  }

  db.conversations.put(id, Conversation { ..conversation, chaperone_id })
  announce(edit db, edit tx, id, "{to} has taken over from {from} as chaperone.")
}

export mutation end(_: Staff, edit db: State, edit tx: Tx, seen: Seen<Assignment>) {
  (id, conversation) = (seen.value.id, as_seen(db, seen))
  if conversation.is_ended { return }
  db.conversations.put(id, Conversation { ..conversation, is_ended: true })
  announce(edit db, edit tx, id, "The fund has ended this pairing.")
}

fn as_seen(db: State, seen: Seen<Assignment>) -> Conversation {
  conversation = db.conversations.get(seen.value.id) else fail calls.not_found()
  seen.check_unchanged(Assignment.of(seen.value.id, conversation))
  conversation
}

// Nobody starts or stops reading a conversation without its people being told.
fn announce(edit db: State, edit tx: Tx, id: Text, news: Text) {
  db.add_message(edit tx, id, :office, MessageText.of(news) else panic("names are short"))
}

fn check_chaperone(db: State, id: Str) {
  if active_role(db, id)?.may_chaperone() != true {
    fail calls.invalid("Choose a chaperone whose account isn't disabled.", field: "chaperone_id")
  }
}

fn active_role(db: State, id: Str) -> Role? {
  person = try db.people.get(id)
  if person.is_disabled { none } else { person.role }
}

// Someone who can be put in a conversation, and how many they're in already.
pub data Candidate { key id: Text, name: Text, conversations: Int }

pub data Candidates {
  students: List<Candidate>,
  mentors: List<Candidate>,
  chaperones: List<Candidate>,
}

export query candidates(_: Staff, db: State) -> Candidates {
  Candidates {
    students: candidates_where(db, role => role is :student),
    mentors: candidates_where(db, role => role is :mentor),
    chaperones: candidates_where(db, role => role.may_chaperone()),
  }
}

fn candidates_where(db: State, fits: fn(Role) -> Bool) -> List<Candidate> {
  db.people.all()
    .to_list()
    .filter(((_, person)) => fits(person.role) and not person.is_disabled)
    .map(((id, person)) => Candidate {
      id,
      name: person.name,
      conversations: db.conversations
        .all_with_key(it => it.person, id)
        .values()
        .count(it => not it.is_ended),
    })
    .sorted_by(candidate => candidate.name[..])
}
