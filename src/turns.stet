// The slowing of a flood, which works alike for the conversations' table and the private one.
//
// Each table still has a `wait_to_send` of its own, with its own claims and spec functions. Those
// say which table is counted, and share nothing with this code, so they'd notice a slip in it.
part of state

trait Sent: Copy + Owned {
  is_by(self, person_id: Text) -> Bool
  time(self) -> Moment
}

Message is Sent {
  fn is_by(self, person_id: Text) -> Bool { @author_id == person_id }
  fn time(self) -> Moment { @sent_at }
}

PrivateMessage is Sent {
  fn is_by(self, person_id: Text) -> Bool { @author_id == person_id }
  fn time(self) -> Moment { @sent_at }
}

// How long someone has to wait before adding to that table, or none if they needn't. If the clock
// has been set back, a message that seems to be from the future holds nobody up.
inline fn wait_for_turn<K: store.SavedKey, M: Sent, By: store.Indexes<K, M>>(
  messages: store.Table<K, M, store.InMemory, By>,
  written: pure fn(By) -> store.Index<WritersDay>,
  sent: pure fn(By) -> store.Index<Moment>,
  person_id: Text,
  now: Moment,
) -> Duration? {
  if messages.count_by(written, writers_day(person_id, now)) < daily_allowance { return none }

  recent = sent_between(messages, sent, now - slowed_gap, now)
  last = try recent.last_where(key => {
    messages.get(key) is some(message)
      and message.is_by(person_id)
      and now - message.time() < slowed_gap
  })

  slowed_gap - (now - try messages.get(last)?.time())
}

fn sent_between<K: store.SavedKey, M: Sent, By: store.Indexes<K, M>>(
  messages: store.Table<K, M, store.InMemory, By>,
  sent: pure fn(By) -> store.Index<Moment>,
  from: Moment,
  to: Moment,
) -> List<K> {
  claim every key in result {
    messages.row(key) is some(message) and from <= message.time() <= to
  }

  claim every key: K {
    if messages.row(key) is some(message) and from <= message.time() <= to { result.has(key) }
  }

  keys = messages.all_by(sent).from(from).through(to).keys()

  // The walk misses no row that the index has under its own time.
  prove every key: K {
    if messages.row(key) is some(message)
        and from <= message.time() <= to
        and messages.rows_with(sent, message.time()).has(key) {
      keys.has(key)
    }
  }

  keys
}
