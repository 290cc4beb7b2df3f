// Proofs that a mentor gets no sign of the private messages. Nothing calls these functions. Each
// makes a call, swaps all of the private messages for any others or for none, and makes it again.
import calls { CallError }
import error { Error }
import server/backend { Now, User }
import ./account
import ./conversations
import ./inbox
import ./private_messages
import ./state { State }

// A refusal could give a secret away too.
type Outcome<T> = replied(T) | refused(CallError) | failed(Error)

fn outcome<T>(call: fn() -> T fails CallError | Error) -> Outcome<T> {
  :replied(call() catch failure {
    match failure {
      CallError(refusal) => return :refused(refusal)
      Error(fault) => return :failed(fault)
    }
  })
}

pub fn conversation_shows_nothing(
  edit db: State,
  other: State,
  user: User,
  now: Now,
  id: Text,
  start: Int?,
) -> ProofOnly<Bool> fails nothing {
  claim result

  before = outcome(() => conversations.open(user, db, now, id, start))
  db.take_private_threads_from(other)
  proof_only(identical(before, outcome(() => conversations.open(user, db, now, id, start))))
}

pub fn inbox_shows_nothing(edit db: State, other: State, user: User, now: Now) -> ProofOnly<Bool>
    fails nothing {
  claim result

  before = outcome(() => (account.me(user, db), inbox.list(user, db, now)))
  db.take_private_threads_from(other)
  proof_only(identical(before, outcome(() => (account.me(user, db), inbox.list(user, db, now)))))
}

pub fn threads_show_a_mentor_nothing(
  edit db: State,
  other: State,
  user: User,
  other_id: Text,
  start: Int?,
) -> ProofOnly<Bool> fails nothing {
  claim result

  if db.people.get(user.id)?.role != :mentor { return proof_only(true) }
  before = (
    outcome(() => private_messages.list(user, db)),
    outcome(() => private_messages.open(user, db, other_id, start)),
  )
  db.take_private_threads_from(other)
  after = (
    outcome(() => private_messages.list(user, db)),
    outcome(() => private_messages.open(user, db, other_id, start)),
  )
  proof_only(identical(before, after))
}
