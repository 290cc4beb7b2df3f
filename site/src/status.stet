// How a pair stands. Every screen that words it gets it from here, so they agree on what comes
// first.
import ../../share/limits { max_unreviewed }
import ../../src/conversations { Transcript }
import ../../src/inbox { Summary }
import ../../src/pace { Pause, Standing }
import ../../src/pairs { Pair }

// The first that applies is the pair's status. The counts are of unreviewed messages.
pub type Status =
  | on_hold
  | ended(from_mentor: Int)
  | paused(Pause)
  | one_message_left
  | pauses_at(Moment)
  | to_read(from_student: Int)
  | caught_up

fn status(is_on_hold: Bool, is_ended: Bool, standing: Standing, unreviewed: Int) -> Status {
  if is_on_hold { return :on_hold }
  if is_ended { return :ended(standing.waiting) }
  if standing.pause is some(pause) { return :paused(pause) }
  if standing.waiting == max_unreviewed - 1 { return :one_message_left }
  if standing.deadline is some(deadline) { return :pauses_at(deadline) }
  if unreviewed > 0 { :to_read(unreviewed) } else { :caught_up }
}

pub fn Status.of_pair(pair: Pair) -> Status {
  status(pair.is_on_hold, pair.assignment.is_ended, pair.standing, pair.unreviewed)
}

pub fn Status.of_summary(summary: Summary) -> Status {
  status(summary.is_on_hold, summary.is_ended, summary.standing, summary.unreviewed)
}

pub fn Status.of_chat(chat: Transcript) -> Status {
  status(chat.is_on_hold, chat.is_ended, chat.standing, chat.progress.unreviewed)
}

// A hold doesn't spare the chaperone any reviewing, so she's told of a pause that's under one too.
pub fn Status.apart_from_hold(summary: Summary) -> Status {
  status(false, summary.is_ended, summary.standing, summary.unreviewed)
}

test "a hold comes before an ending, and that before a pause" {
  full = Standing { waiting: 6, deadline: Moment.epoch(), pause: :too_many }
  expect status(true, each(true, false), full, 7) == :on_hold
  expect status(false, true, full, 7) == :ended(6)
  expect status(false, false, full, 7) == :paused(:too_many)
}

test "five messages leave one more, unless the first has waited a week" {
  five = Standing { waiting: 5, deadline: Moment.epoch(), pause: none }
  expect status(false, false, five, 5) == :one_message_left
  expect status(false, false, Standing { ..five, pause: :too_old }, 5) == :paused(:too_old)
}
