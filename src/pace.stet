// Whether a chaperone is keeping up, and how close a conversation is to stopping. The claims spell
// out the brief's numbers, so that they don't share a slip in limits.stet.
import ../share/limits { max_unreviewed, max_wait }

// The mentor's unreviewed messages in one conversation, and when the earliest of them was sent.
pub data Backlog { count: Size = 0, since: Moment? = none }

pub type Pause = too_many | too_old

// What the screens show of a backlog. It has no time of day in it, since a result that changed
// whenever it was worked out would tell a mentor when anyone saves anything.
pub data Standing { waiting: Size, deadline: Moment?, pause: Pause? }

pub fn Backlog.of(sent_times: [Moment]) -> Backlog {
  claim result.count == sent_times.size
  claim (result.since is none) == sent_times.is_empty()
  claim if result.since is some(since) {
    sent_times.has(since) and every sent in sent_times { since <= sent }
  }

  Backlog { count: sent_times.size, since: sent_times.min() }
}

// Returns why the mentor can't send now, or none if they can.
pub fn Backlog.pause(self, now: Moment) -> Pause? {
  claim (result is none) == (@count < 6 and not (@since is some(since) and now - since >= 24h * 7))

  if @count >= max_unreviewed { return :too_many }
  if @waited(now) >= max_wait { return :too_old }
  none
}

// When the conversation stops if nothing is reviewed, even if the mentor sends no more.
pub fn Backlog.deadline(self) -> Moment? { @since.map(since => since + max_wait) }

// How far the conversation is from stopping, by whichever limit is nearer. To put the two on one
// scale, each message counts as a sixth of the week.
pub fn Backlog.headroom(self, now: Moment) -> Duration {
  claim result >= 0s and (result == 0s) == (@pause(now) is not none)
  claim if result > 0s {
    left = if @since is some(since) and since < now { 24h * 7 - (now - since) } else { 24h * 7 }
    result == min(left, 28h * (6 - @count))
  }

  by_count = max_wait / max_unreviewed * (max_unreviewed - min(@count, max_unreviewed))
  by_age = max_wait - min(max(@waited(now), 0s), max_wait)
  min(by_count, by_age)
}

// Another message, or an older one, never moves a conversation down the chaperone's list.
pub proof fn worse_is_closer(better: Backlog, worse: Backlog, now: Moment) {
  claim if worse.count >= better.count and worse.waited(now) >= better.waited(now) {
    worse.headroom(now) <= better.headroom(now)
  }
}

pub fn Backlog.standing(self, now: Moment) -> Standing {
  Standing { waiting: @count, deadline: @deadline(), pause: @pause(now) }
}

fn Backlog.waited(self, now: Moment) -> Duration {
  if @since is some(since) { now - since } else { 0s }
}
