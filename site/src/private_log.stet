// A private thread's messages. One is only marked as read once all of it has been in view, and
// every earlier one has too, since its writer is then told "Seen" and the morning mail stops.
import browser
import icons { Icon }
import router
import tab
import ../../src/private_messages { PrivateTranscript }
import ./log_geometry
import ./private_entries { PrivateEntries }
import ./shown { Shown }

// Each page has a log of its own, and `shown` lasts from one to the next.
pub view PrivateLog(
  other_id: Text,
  start: Int?,
  latest: PrivateTranscript,
  sent_count: Int,
  edit shown: Shown,
) {
  var drawn = latest
  live thread = continued(@drawn, latest)
  live unshown = first_unshown(@shown, @thread)
  var is_in_place = false  // Nothing counts as shown until the log has gone to where it opens.
  var sent_before = sent_count

  // `follow` takes the log to its foot, so it's left off until she gets there.
  var has_been_at_foot = latest.first_unread is none

  task keep_drawn {
    restart on latest

    @drawn = @thread
  }

  task go_to_first_unread {
    await next_draw()
    is_after_reply = start is none and sent_count > 0
    match @thread.first_unread {
      some(number) if is_drawn(@thread, number) and not is_after_reply => {
        log_geometry.scroll_to(number)
        @has_been_at_foot = log_geometry.is_at_foot()
      }
      some(number) if start is none and not is_after_reply => {
        router.replace("/private/{other_id}?start={number}")
        return
      }
      else => @has_been_at_foot = true
    }

    @is_in_place = true
  }

  task go_to_reply {
    run while sent_count > @sent_before
    restart on sent_count

    await next_draw()
    log_geometry.scroll_to_foot()
  }

  fn note_what_is_in_view() {
    edges = log_geometry.edges_of_view() else return
    for entry in @thread.entries {
      if entry.is_mine or entry.number < (@thread.first_unread else return) { continue }
      (height, in_view) = log_geometry.measure(entry.number, edges) else continue
      @shown.add(entry.number, height, in_view)
    }
  }

  // The layout hides the screen once the session has ended.
  task watch {
    run while @is_in_place and @unshown is not none and tab.visible and not Server.session_ended
    restart on @thread.entries

    await next_draw()
    log_geometry.observe_view(ResizeObserver(_ => note_what_is_in_view()))
  }

  // Whatever is shown during one call goes in the next, so scrolling can't build up a queue of
  // them.
  task mark_read {
    run while tab.visible and tab.online and @unshown != @thread.first_unread
    restart on @thread.first_unread, @thread.last_unread

    through = @unshown.map(number => number - 1) else (@thread.last_unread else return)
    await Server.private_messages.mark_read(other_id, through)
  }

  <div
    id="private-log"
    class="log"
    tabindex="0"
    aria-label="Private messages"
    role="log"
    follow={if @has_been_at_foot { 1 }}
    on.scroll={if log_geometry.is_at_foot() { @has_been_at_foot = true }}
  >
    <PrivateEntries other_id={other_id} thread={@thread}/>
  </div>
  if @unshown is some(number) {
    <p class="unshown" role="status">
      <Icon name={icons.eye_off}/>
      <span>"An unread message is out of view."</span>
      <button
        class="small"
        on.click={
          if is_drawn(@thread, number) {
            log_geometry.scroll_to(number, @shown.first_unshown_row(number))
          } else {
            router.push("/private/{other_id}?start={number}")
          }
        }
      >
        "Go to it"
      </button>
    </p>
  }
}

// The latest page loses a message at its top for each that arrives. Those stay drawn, or the rest
// would move while she was reading them.
fn continued(drawn: PrivateTranscript, latest: PrivateTranscript) -> PrivateTranscript {
  if not is_drawn(drawn, latest.span.first - 1) { return latest }

  var thread = copy latest
  thread.entries = drawn.entries.filter(it => it.number < latest.span.first) + latest.entries
  thread.span.first = drawn.span.first
  thread.span.earlier = drawn.span.earlier
  thread
}

fn is_drawn(thread: PrivateTranscript, number: Int) -> Bool {
  thread.entries.any(entry => entry.number == number)
}

// The first unread message that hasn't all been in view.
fn first_unshown(shown: Shown, thread: PrivateTranscript) -> Int? {
  (first, last) = (try thread.first_unread, try thread.last_unread)
  for number in first..=last {
    is_mine = thread.entries.get(number - thread.span.first)?.is_mine == true
    if not is_mine and not shown.has_all_of(number) { return number }
  }

  none
}
