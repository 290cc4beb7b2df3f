// A chaperone marks how far she has read, and the other two see that.
import calls
import server/backend { Tx, User }
import ../share/limits { page_size }
import ./access { Seat }
import ./state { MessageKey, Review, State }

pub type Receipts = List<Text> where it.size <= page_size, "Review one page at a time."

// `receipts` are those of the messages that were on her screen. Any message that has come since
// stays unreviewed, and one that has been reviewed meanwhile is left as it is.
export mutation mark(user: User, edit db: State, edit tx: Tx, id: Text, receipts: Receipts) {
  seat = access.chaperones_seat(db, user, id)
  review_shown(edit db, seat.id, receipts, Review { chaperone_id: user.id, at: tx.now })
}

fn review_shown(edit db: State, id: Text, receipts: [Text], review: Review) {
  claim every key: MessageKey {
    if (old db).messages.row(key) is some(message) and not receipts.has(message.receipt) {
      db.messages.row(key) == message
    }
  }

  var has_skipped = false
  for key in db.messages.all_with_key(it => it.unreviewed, id).keys() {
    var message = db.messages.get(key) else panic("the index has just listed it")
    if not receipts.has(message.receipt) {
      has_skipped = true
    } else if has_skipped {
      fail calls.invalid("There are earlier messages that you haven't reviewed. Read those first.")
    } else {
      message.review = review
      db.messages.put(key, message)
    }
  }
}

pub data LastReview { chaperone: Text, at: Moment }

// Everything before `first_unreviewed` has been reviewed.
pub data Progress { unreviewed: Int, first_unreviewed: Int?, last_review: LastReview? }

pub fn progress(db: State, seat: Seat) -> Progress {
  Progress {
    unreviewed: db.unreviewed_count(seat.id),
    first_unreviewed: db.first_unreviewed(seat.id),
    last_review: last_review(db, seat.id),
  }
}

pub fn last_review(db: State, id: Text) -> LastReview? {
  for row in db.messages.all().under(id).reversed() {
    if row.value().review is some(review) {
      return LastReview { chaperone: db.name_of(review.chaperone_id), at: review.at }
    }
  }

  none
}
