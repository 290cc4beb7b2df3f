// The list of a user's conversations.
import server/backend { Now, User }
import ./access { Seat }
import ./conversations
import ./pace { Standing }
import ./queue
import ./state { State }

pub data Preview { text: Text, is_mine: Bool, sent_at: Moment }

const preview_bytes = 120

pub data Summary {
  key id: Text,
  student: Text,
  mentor: Text,
  is_ended: Bool,
  is_on_hold: Bool,
  standing: Standing,
  unreviewed: Int,
  unread: Int,
  latest: Preview?,
}

// A chaperone gets those on hold and then those that are closest to stopping, and anyone else the
// most recent first.
export query list(user: User, db: State, now: Now) -> List<Summary> {
  spec is_staff = db.people.row(user.id)?.role is some(:chaperone | :coordinator)
  claim succeeds
  claim if succeeds {
    every id: Text {
      result.map(row => row.id).has(id) == access.takes_part(db, user.id, id)
    }
  }

  claim if succeeds and is_staff { queue.is_closest_first(db, result.map(row => row.id), now) }

  // She's never shown a conversation that has stopped, either way, below one that's still going.
  claim if succeeds and is_staff {
    every later in 0..result.size {
      every earlier in 0..later {
        (result[later].standing.pause is none and not result[later].is_on_hold)
          or result[earlier].standing.pause is not none
          or result[earlier].is_on_hold
      }
    }
  }

  ids = access.conversation_ids(db, user)
  if access.own_person(db, user).role.may_chaperone() {
    return summaries(db, user, queue.closest_first(db, ids, now), now)
  }

  latest_first(summaries(db, user, ids, now), now)
}

fn latest_first(rows: [Summary], now: Moment) -> List<Summary> {
  claim is_permutation(result, rows)
  claim every id: Text {
    result.map(row => row.id).has(id) == rows.map(row => row.id).has(id)
  }

  rows.sorted_by(it => it.latest?.sent_at else now).reversed()
}

fn summaries(db: State, user: User, ids: [Text], now: Moment) -> List<Summary> {
  claim succeeds == every id in ids { access.takes_part(db, user.id, id) }
  claim if succeeds { result.map(row => row.id) == ids }
  claim if succeeds {
    every row in result {
      row.standing.pause == db.backlog(row.id).pause(now)
        and row.is_on_hold == db.is_conversation_on_hold(row.id)
    }
  }

  ids.map(id => summary(db, user, id, now))
}

fn summary(db: State, user: User, id: Text, now: Moment) -> Summary {
  claim succeeds == access.takes_part(db, user.id, id)
  claim if succeeds {
    result.id == id
      and result.standing.pause == db.backlog(id).pause(now)
      and result.is_on_hold == db.is_conversation_on_hold(id)
  }

  seat = access.seat(db, user, id)
  Summary {
    id,
    student: db.name_of(seat.conversation.student_id),
    mentor: db.name_of(seat.conversation.mentor_id),
    is_ended: seat.conversation.is_ended,
    is_on_hold: db.is_conversation_on_hold(id),
    standing: db.backlog(id).standing(now),
    unreviewed: db.unreviewed_count(id),
    unread: conversations.unread_count(db, user, seat),
    latest: latest(db, seat),
  }
}

fn latest(db: State, seat: Seat) -> Preview? {
  message = try db.messages.get((seat.id, db.messages.count_under(seat.id)))
  Preview {
    text: message.text.first_bytes(preview_bytes),
    is_mine: message.voice == seat.voice,
    sent_at: message.sent_at,
  }
}
