// These tests break each rule in rules.stet on purpose. The mutations never do, so nothing else
// would notice if a rule were weakened or removed.

fn sample_state() -> State {
  var sample = State {}
  sample.people.insert("amina", Person { name: "Amina", role: :student })
  sample.people.insert("grace", Person { name: "Grace", role: :mentor })
  sample.people.insert("rehema", Person { name: "Rehema", role: :chaperone })
  sample.people.insert("office", Person { name: "Office", role: :coordinator })
  sample
}

// Returns whether the rules let `user_id` make this edit.
fn is_allowed(
  user_id: Str,
  before: State = sample_state(),
  now: Moment = Moment.epoch(),
  make_edit: fn(edit State),
) -> Bool {
  rank = before.people.get(user_id)?.role.rank() else 0
  var after = copy before, tx = saved_state.fake_tx(user_id, now, rank)
  make_edit(edit after)
  saved_state.run_rules(before, after, edit tx)
  tx.broken_rule is none
}

test "only a coordinator adds or changes people" {
  renamed = Person { name: "Rehema", role: :mentor }
  expect is_allowed("office", db => db.people.put("grace", renamed))
  expect not is_allowed(each("grace", "rehema"), db => db.people.put("grace", renamed))
}

test "nobody's role ever changes" {
  promoted = Person { name: "Grace", role: :chaperone }
  expect not is_allowed("office", db => db.people.put("grace", promoted))
}
