const monday = Moment.from_seconds(1_800_000_000)

test "five messages leave room for one more, and six don't" {
  expect Backlog.of(List.filled(5, monday)).pause(monday) is none
  expect Backlog.of(List.filled(6, monday)).pause(monday) == :too_many
}

test "the mentor is stopped at the moment that the oldest message is a week old" {
  backlog = Backlog.of([monday + 48h, monday, monday + 24h])
  expect backlog.deadline() == monday + 168h
  expect backlog.pause(monday + 168h - 1ms) is none
  expect backlog.pause(monday + 168h) == :too_old
}

test "a quiet conversation never stops" (now: Moment) {
  expect Backlog.of([]).pause(now) is none and Backlog.of([]).deadline() is none
}

test "a clock that has been set back doesn't stop anyone" {
  expect Backlog.of([monday + 9_000h]).pause(monday) is none
}

test "five days are closer to stopping than four messages, and four days aren't" {
  four_messages = Backlog.of(List.filled(4, monday)).headroom(monday)
  expect Backlog.of([monday - 120h]).headroom(monday) < four_messages
  expect Backlog.of([monday - 96h]).headroom(monday) > four_messages
}
