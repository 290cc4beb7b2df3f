// A private thread's messages. One is only marked as read once all of it has been in view, and
// every earlier one has too, since its writer is then told "Seen" and the morning mail stops.
import browser
import icons { Icon }
import page
import router
import tab
import ../../src/private_messages { PrivateTranscript }
import ./chat { Bubble, DayHeading }
import ./shown { Rows, Shown }

// How many pixels are left above the place that she goes to, so that no line is cut in half.
const lead_in = 36.0

// Each page has a log of its own, and `shown` lasts from one to the next.
pub view PrivateLog(
  other_id: Text,
  start: Int?,
  latest: PrivateTranscript,
  sent_count: Int,
  edit shown: Shown,
) {
  var drawn = latest
  live thread = continued(@drawn, latest)
  live unshown = first_unshown(@shown, @thread)
  var is_in_place = false  // Nothing counts as shown until the log has gone to where it opens.
  var sent_before = sent_count

  // `follow` takes the log to its foot, so it's left off until she gets there.
  var has_been_at_foot = latest.first_unread is none

  task keep_drawn {
    restart on latest

    @drawn = @thread
  }

  task go_to_first_unread {
    await next_draw()
    is_after_reply = start is none and sent_count > 0
    match @thread.first_unread {
      some(number) if is_drawn(@thread, number) and not is_after_reply => {
        scroll_to(number, 0)
        @has_been_at_foot = is_at_foot()
      }
      some(number) if start is none and not is_after_reply => {
        router.replace("/private/{other_id}?start={number}")
        return
      }
      else => @has_been_at_foot = true
    }

    @is_in_place = true
  }

  task go_to_reply {
    run while sent_count > @sent_before
    restart on sent_count

    await next_draw()
    log = log_element() else return
    log.scroll_top = F64(log.scroll_height)
  }

  fn note_what_is_in_view() {
    (top, bottom) = edges_of_view() else return
    for entry in @thread.entries {
      if entry.is_mine or entry.number < (@thread.first_unread else return) { continue }
      box = bubble_of(entry.number) else continue
      in_view = Rows { top: pixels(top - box.y), bottom: pixels(bottom - box.y) }
      @shown.add(entry.number, pixels(box.height), in_view)
    }
  }

  // The layout hides the screen once the session has ended.
  task watch {
    run while @is_in_place and @unshown is not none and tab.visible and not Server.session_ended
    restart on @thread.entries

    await next_draw()
    log = log_element() else return

    // An observer is called just before the screen is painted. Any sooner, the log may be at a
    // place that nobody will see. The log grows as the notice goes, which the browser only allows
    // at that point if something round the log is being observed.
    room = log.parent_element else return
    observer = ResizeObserver(_ => note_what_is_in_view())
    for element in [room, log] { observer.observe(element) }
    window.on_scroll(_ => observe_again(observer, room), capture: true)
    if window.visual_viewport is some(viewport) {
      viewport.on_scroll(_ => observe_again(observer, room))
      viewport.on_resize(_ => observe_again(observer, room))
    }
  }

  // Whatever is shown during one call goes in the next, so scrolling can't build up a queue of
  // them.
  task mark_read {
    run while tab.visible and tab.online and @unshown != @thread.first_unread
    restart on @thread.first_unread, @thread.last_unread

    through = @unshown.map(number => number - 1) else (@thread.last_unread else return)
    await Server.private_messages.mark_read(other_id, through)
  }

  <div
    id="private-log"
    class="log"
    tabindex="0"
    aria-label="Private messages"
    role="log"
    follow={if @has_been_at_foot { 1 }}
    on.scroll={if is_at_foot() { @has_been_at_foot = true }}
  >
    <Entries other_id={other_id} thread={@thread}/>
  </div>
  if @unshown is some(number) {
    <p class="unshown" role="status">
      <Icon name={icons.eye_off}/>
      <span>"An unread message is out of view."</span>
      <button
        class="small"
        on.click={
          if is_drawn(@thread, number) {
            scroll_to(number, @shown.first_unshown_row(number))
          } else {
            router.push("/private/{other_id}?start={number}")
          }
        }
      >
        "Go to it"
      </button>
    </p>
  }
}

// The latest page loses a message at its top for each that arrives. Those stay drawn, or the rest
// would move while she was reading them.
fn continued(drawn: PrivateTranscript, latest: PrivateTranscript) -> PrivateTranscript {
  if not is_drawn(drawn, latest.span.first - 1) { return latest }

  var thread = copy latest
  thread.entries = drawn.entries.filter(it => it.number < latest.span.first) + latest.entries
  thread.span.first = drawn.span.first
  thread.span.earlier = drawn.span.earlier
  thread
}

fn is_drawn(thread: PrivateTranscript, number: Int) -> Bool {
  thread.entries.any(entry => entry.number == number)
}

// The first unread message that hasn't all been in view.
fn first_unshown(shown: Shown, thread: PrivateTranscript) -> Int? {
  (first, last) = (try thread.first_unread, try thread.last_unread)
  for number in first..=last {
    is_mine = thread.entries.get(number - thread.span.first)?.is_mine == true
    if not is_mine and not shown.has_all_of(number) { return number }
  }

  none
}

// The top and the bottom of as much of the log as can be seen. Some of it may have been scrolled
// away with the header, or be hidden by a phone's keyboard or a pinch.
fn edges_of_view() -> (F64, F64)? {
  (log, room) = (try page.rect("#private-log"), try page.rect(".room"))
  (top, bottom) = (max(log.y, room.y), min(log.y + log.height, room.y + room.height))
  viewport = window.visual_viewport else return (top, bottom)
  (max(top, viewport.offset_top), min(bottom, viewport.offset_top + viewport.height))
}

fn log_element() -> Element? { document.get_element_by_id("private-log") }

// Has the observer called once more, though nothing has changed size.
fn observe_again(observer: ResizeObserver, element: Element) {
  observer.unobserve(element)
  observer.observe(element)
}

fn is_at_foot() -> Bool {
  log_element() is some(log) and log.scroll_top + 1.0 >= F64(log.scroll_height - log.client_height)
}

fn bubble_of(number: Int) -> page.Rect? { page.rect("#private-{number} .bubble") }

// Goes to a message's top, or to that row if it's too long to be shown whole.
fn scroll_to(number: Int, row: Int) {
  box = bubble_of(number) else return
  (top, bottom) = edges_of_view() else return
  log = log_element() else return
  skipped = if box.height + lead_in <= bottom - top { 0 } else { row }
  log.scroll_top += box.y + F64(skipped) - lead_in - top
}

fn pixels(length: F64) -> Int {
  length.round().to_int() else panic("a box's size is a number")
}

view Entries(other_id: Text, thread: PrivateTranscript) {
  live last_sent = thread.entries.last_where(entry => entry.is_mine)?.number

  <ol>
    if thread.span.earlier is some(start) {
      has_unread = thread.first_unread is some(number) and number < thread.span.first
      <li class="more">
        <a href="/private/{other_id}?start={start}">
          if has_unread { "Earlier messages, some unread" } else { "Earlier messages" }
        </a>
      </li>
    } else if thread.is_student {
      <li class="reassurance">
        <p>
          "You can tell {thread.name} anything. Your mentor can't see these messages, and can't tell that you've written."
        </p>
        <p>"If you're in danger now, don't wait for a reply. Call 116, the free child helpline."</p>
      </li>
    } else {
      <li class="reassurance">
        <p>
          "{thread.name}'s mentor can't tell that these messages exist. Take care not to mention them in the conversation."
        </p>
      </li>
    }
    for i, entry in thread.entries {
      <DayHeading at={entry.sent_at} previous={thread.entries.get(i - 1)?.sent_at}/>
      <Bubble
        id="private-{entry.number}"
        author={thread.name}
        text={entry.text}
        sent_at={entry.sent_at}
        is_mine={entry.is_mine}
      >
        if entry.number == @last_sent {
          <small class="seen muted">
            if entry.number <= thread.seen_through { "Seen" } else { "Not seen yet" }
          </small>
        }
      </Bubble>
    }
    if thread.span.later is some(start) {
      <li class="more"><a href="/private/{other_id}?start={start}">"Later messages"</a></li>
    }
  </ol>
}
