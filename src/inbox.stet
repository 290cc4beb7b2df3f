// The list of a user's conversations.
import server/backend { Now, User }
import ./access { Seat }
import ./conversations
import ./pace { Standing }
import ./queue
import ./state { State }

pub data Preview { text: Text, is_mine: Bool, sent_at: Moment }

const preview_bytes = 120

pub data Summary {
  key id: Text,
  student: Text,
  mentor: Text,
  is_ended: Bool,
  standing: Standing,
  unreviewed: Int,
  unread: Int,
  latest: Preview?,
}

// A chaperone gets those that are closest to stopping first, and anyone else the most recent.
export query list(user: User, db: State, now: Now) -> List<Summary> {
  ids = access.conversation_ids(db, user)
  if access.own_person(db, user).role.may_chaperone() {
    return queue.closest_first(db, ids, now).map(id => summary(db, user, id, now))
  }

  ids.map(id => summary(db, user, id, now)).sorted_by(it => it.latest?.sent_at else now).reversed()
}

fn summary(db: State, user: User, id: Text, now: Moment) -> Summary {
  seat = access.seat(db, user, id)
  Summary {
    id,
    student: db.name_of(seat.conversation.student_id),
    mentor: db.name_of(seat.conversation.mentor_id),
    is_ended: seat.conversation.is_ended,
    standing: db.backlog(id).standing(now),
    unreviewed: db.unreviewed_count(id),
    unread: conversations.unread_count(db, user, seat),
    latest: latest(db, seat),
  }
}

fn latest(db: State, seat: Seat) -> Preview? {
  message = try db.messages.get((seat.id, db.messages.count_under(seat.id)))
  Preview {
    text: message.text.first_bytes(preview_bytes),
    is_mine: message.voice == seat.voice,
    sent_at: message.sent_at,
  }
}
