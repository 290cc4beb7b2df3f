// The box in which a private thread's messages scroll: where it opens, and when it moves. What
// counts as seen there is up to seen.stet.
import router
import ../../src/private_messages { PrivateTranscript }
import ./log_geometry
import ./private_entries { PrivateEntries }
import ./seen { SeenMarker }
import ./shown { Shown }

// Each page has a log of its own, and `has_replied` and `shown` last from one to the next.
pub view PrivateLog(
  other_id: Text,
  start: Int?,
  latest: PrivateTranscript,
  has_replied: Bool,
  edit shown: Shown,
) {
  live joined = joined_pages(latest)
  var is_in_place = false  // whether the log has gone to where it opens

  // `follow` takes the log to its foot, so it's left off until she gets there.
  var has_been_at_foot = latest.first_unread is none

  task go_to_opening {
    await next_draw()
    match opening(@joined.thread, start, has_replied) {
      :foot => @has_been_at_foot = true
      :message(number) => {
        log_geometry.scroll_to(number)
        @has_been_at_foot = log_geometry.is_at_foot()
      }
      :page_from(number) => {
        router.replace("/private/{other_id}?start={number}")
        return
      }
    }

    @is_in_place = true
  }

  fn go_to_unshown(number: Int) {
    if is_drawn(@joined.thread, number) {
      log_geometry.scroll_to(number, row: @shown.first_unshown_row(number))
    } else {
      router.push("/private/{other_id}?start={number}")
    }
  }

  <div
    id="private-log"
    class="log"
    tabindex="0"
    aria-label="Private messages"
    role="log"
    follow={if @has_been_at_foot { 1 }}
    on.scroll={if log_geometry.is_at_foot() { @has_been_at_foot = true }}
  >
    <PrivateEntries other_id={other_id} thread={@joined.thread}/>
  </div>
  <SeenMarker
    other_id={other_id}
    thread={@joined.thread}
    is_in_place={@is_in_place}
    shown={edit @shown}
    on.go_to={go_to_unshown(value)}
  />
}

type Opening = foot | message(Int) | page_from(Int)

// A log opens at the first unread message, and turns from the latest page to find it. But once she
// has replied, the latest page opens at its foot, where her reply is.
fn opening(thread: PrivateTranscript, start: Int?, has_replied: Bool) -> Opening {
  is_latest_page = start is none
  if is_latest_page and has_replied { return :foot }
  first_unread = thread.first_unread else return :foot
  if is_drawn(thread, first_unread) { return :message(first_unread) }
  if is_latest_page { :page_from(first_unread) } else { :foot }
}

// The latest page loses a message at its top for each that arrives. Those stay drawn, or the rest
// would move while she was reading them.
helper joined_pages(latest: PrivateTranscript) {
  var drawn = latest
  pub live thread = continued(@drawn, latest)

  task keep_drawn {
    restart on latest

    @drawn = @thread
  }
}

fn continued(drawn: PrivateTranscript, latest: PrivateTranscript) -> PrivateTranscript {
  if not is_drawn(drawn, latest.span.first - 1) { return latest }

  var thread = copy latest
  thread.entries = drawn.entries.filter(it => it.number < latest.span.first) + latest.entries
  thread.span.first = drawn.span.first
  thread.span.earlier = drawn.span.earlier
  thread
}

fn is_drawn(thread: PrivateTranscript, number: Int) -> Bool {
  thread.entries.any(entry => entry.number == number)
}
