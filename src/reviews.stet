// A chaperone marks how far she has read, and the other two see that.
import calls
import server/backend { Tx, User }
import ../share/limits { page_size }
import ./access { Seat }
import ./state { Message, MessageKey, Review, State }

pub type Receipts = List<Text> where it.size <= page_size, "Review one page at a time."

// `receipts` are those of the messages that were on her screen. Any message that has come since
// stays unreviewed, and one that has been reviewed meanwhile is left as it is.
export mutation mark(user: User, edit db: State, edit tx: Tx, id: Text, receipts: Receipts) {
  spec is_chaperone = (old db).conversations.row(id)?.voice_of(user.id) == :chaperone
  claim succeeds == (is_chaperone and not would_skip(old db, id, receipts))
  claim if succeeds {
    reviews_just(db, old db, id, receipts, Review { chaperone_id: user.id, at: tx.now })
  }

  seat = access.chaperones_seat(db, user, id)
  review_shown(edit db, seat.id, receipts, Review { chaperone_id: user.id, at: tx.now })
}

// Whether the conversation's unreviewed messages with these receipts now have this review, and
// every other message is as it was.
spec fn reviews_just(
  after: State,
  before: State,
  id: Text,
  receipts: [Text],
  review: Review,
) -> Bool {
  every key: MessageKey {
    if before.messages.row(key) is some(message)
        and key.0 == id
        and message.needs_review()
        and receipts.has(message.receipt) {
      after.messages.row(key) == Message { ..message, review }
    } else {
      after.messages.row(key) == before.messages.row(key)
    }
  }
}

// Whether the receipts name an unreviewed message, and leave out one before it.
spec fn would_skip(db: State, id: Text, receipts: [Text]) -> Bool {
  any earlier: Int {
    any later: Int {
      earlier < later
        and db.messages.row((id, earlier)) is some(skipped)
        and skipped.needs_review()
        and not receipts.has(skipped.receipt)
        and db.messages.row((id, later)) is some(named)
        and named.needs_review()
        and receipts.has(named.receipt)
    }
  }
}

spec fn is_named(db: State, key: MessageKey, receipts: [Text]) -> Bool {
  db.messages.row(key) is some(message) and receipts.has(message.receipt)
}

fn review_shown(edit db: State, id: Text, receipts: [Text], review: Review) {
  claim fails == would_skip(old db, id, receipts)
  claim if succeeds { reviews_just(db, old db, id, receipts, review) }

  // Whatever else happens, a message that wasn't on her screen is left alone.
  claim every key: MessageKey {
    if (old db).messages.row(key) is some(message) and not receipts.has(message.receipt) {
      db.messages.row(key) == message
    }
  }

  keys = db.messages.all_with_key(it => it.unreviewed, id).keys()
  var has_skipped = false
  for done, key in keys {
    invariant has_skipped == any i in 0..done { not is_named(old db, keys[i], receipts) }
    invariant every j in 0..done {
      every i in 0..j {
        is_named(old db, keys[i], receipts) or not is_named(old db, keys[j], receipts)
      }
    }

    invariant every other: MessageKey {
      if keys[..done].has(other)
          and (old db).messages.row(other) is some(earlier)
          and receipts.has(earlier.receipt) {
        db.messages.row(other) == Message { ..earlier, review }
      } else {
        db.messages.row(other) == (old db).messages.row(other)
      }
    }

    message = db.messages.get(key) else panic("the index has just listed it")
    if not receipts.has(message.receipt) {
      has_skipped = true
    } else if has_skipped {
      fail calls.invalid("There are earlier messages that you haven't reviewed. Read those first.")
    } else {
      db.set_review(key, review)
    }
  }
}

pub data LastReview { chaperone: Text, at: Moment }

// Everything before `first_unreviewed` has been reviewed.
pub data Progress { unreviewed: Int, first_unreviewed: Int?, last_review: LastReview? }

pub fn progress(db: State, seat: Seat) -> Progress {
  Progress {
    unreviewed: db.unreviewed_count(seat.id),
    first_unreviewed: db.first_unreviewed(seat.id),
    last_review: last_review(db, seat.id),
  }
}

pub fn last_review(db: State, id: Text) -> LastReview? {
  for row in db.messages.all().under(id).reversed() {
    if row.value().review is some(review) {
      return LastReview { chaperone: db.name_of(review.chaperone_id), at: review.at }
    }
  }

  none
}
