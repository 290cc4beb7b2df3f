// What a coordinator does with conversations. Nothing here shows a message.
import calls
import codec
import server/backend { After, Now, Staff, Tx }
import ./pace { Standing }
import ./queue
import ./reviews
import ../share/roles { Role }
import ./state { Conversation, State }

pub data Pair {
  key id: Text,
  student: Text,
  mentor: Text,
  chaperone: Text,
  standing: Standing,
  unreviewed: Int,
  last_review: Moment?,
}

// Gives those that are closest to stopping first.
export query list(_: Staff, db: State, now: Now) -> List<Pair> {
  queue.closest_first(db, db.conversations.all().keys(), now).map(id => {
    conversation = db.conversations.get(id) else panic("it has just been listed")
    Pair {
      id,
      student: db.name_of(conversation.student_id),
      mentor: db.name_of(conversation.mentor_id),
      chaperone: db.name_of(conversation.chaperone_id),
      standing: db.backlog(id).standing(now),
      unreviewed: db.unreviewed_count(id),
      last_review: reviews.last_review(db, id)?.at,
    }
  })
}

// The id is random, since one from `tx.new_id` starts with a counter. That would tell a mentor how
// much else had been saved, private messages included.
export mutation add(
  _: Staff,
  student_id: Text,
  mentor_id: Text,
  chaperone_id: Text,
) -> After<Pairing, Text> {
  conversation = Conversation { student_id, mentor_id, chaperone_id }
  After(Pairing { id: codec.hex(Random.bytes(12)), conversation })
}

data Pairing { id: Text, conversation: Conversation }

Pairing is backend.Change {
  fn save(self, _: Staff, edit db: State, edit _tx: Tx) -> Text {
    Conversation { student_id, mentor_id, chaperone_id } = @conversation
    if active_role(db, student_id) != :student {
      fail calls.invalid("Choose a student whose account isn't disabled.", field: "student_id")
    }

    if active_role(db, mentor_id) != :mentor {
      fail calls.invalid("Choose a mentor whose account isn't disabled.", field: "mentor_id")
    }

    check_chaperone(db, chaperone_id)
    if db.conversations.find(it => it.pair, (student_id, mentor_id)) is not none {
      fail calls.invalid("Those two are already paired.")
    }

    db.conversations.insert(@id, @conversation)
    @id
  }
}

fn check_chaperone(db: State, id: Str) {
  if active_role(db, id)?.may_chaperone() != true {
    fail calls.invalid("Choose a chaperone whose account isn't disabled.", field: "chaperone_id")
  }
}

fn active_role(db: State, id: Str) -> Role? {
  person = try db.people.get(id)
  if person.is_disabled { none } else { person.role }
}

// Someone who can be put in a conversation, and how many they're in already.
pub data Candidate { key id: Text, name: Text, conversations: Int }

pub data Candidates {
  students: List<Candidate>,
  mentors: List<Candidate>,
  chaperones: List<Candidate>,
}

export query candidates(_: Staff, db: State) -> Candidates {
  Candidates {
    students: candidates_where(db, role => role is :student),
    mentors: candidates_where(db, role => role is :mentor),
    chaperones: candidates_where(db, role => role.may_chaperone()),
  }
}

fn candidates_where(db: State, fits: fn(Role) -> Bool) -> List<Candidate> {
  db.people.all()
    .to_list()
    .filter(((_, person)) => fits(person.role) and not person.is_disabled)
    .map(((id, person)) => Candidate {
      id,
      name: person.name,
      conversations: db.conversations.count_by(it => it.person, id),
    })
    .sorted_by(candidate => candidate.name[..])
}
