// Marks private messages as read, by rule 18 in NOTES.md. One is only marked once all of it has
// been in view, and every earlier one has too, since its writer is then told "Seen" and the morning
// mail stops. Nothing here moves the log.
import browser
import icons { Icon }
import tab
import ../../src/private_messages { PrivateTranscript }
import ./log_geometry
import ./shown { Shown }

// `thread` is what the log has drawn, and nothing in it counts as shown until the log
// `is_in_place`. While a message is left to show, this draws a button that asks for it by
// `on.go_to`.
pub view SeenMarker(
  other_id: Text,
  thread: PrivateTranscript,
  is_in_place: Bool,
  edit shown: Shown,
  on.go_to: Int,
) {
  live unshown = first_unshown(@shown, thread)

  fn note_what_is_in_view() {
    edges = log_geometry.edges_of_view() else return
    first_unread = thread.first_unread else return
    for entry in thread.entries {
      if entry.is_mine or entry.number < first_unread { continue }
      (height, in_view) = log_geometry.measure(entry.number, edges) else continue
      @shown.add(entry.number, height, in_view)
    }
  }

  // The layout hides the screen once the session has ended.
  task watch {
    run while is_in_place and @unshown is not none and tab.visible and not Server.session_ended
    restart on thread.entries

    await next_draw()
    log_geometry.observe_view(ResizeObserver(_ => note_what_is_in_view()))
  }

  // Whatever is shown during one call goes in the next, so scrolling can't build up a queue of
  // them.
  task mark_read {
    run while tab.visible and tab.online and @unshown != thread.first_unread
    restart on thread.first_unread, thread.last_unread

    through = @unshown.map(number => number - 1) else (thread.last_unread else return)
    await Server.private_messages.mark_read(other_id, through)
  }

  if @unshown is some(number) {
    <p class="unshown" role="status">
      <Icon name={icons.eye_off}/>
      <span>"An unread message is out of view."</span>
      <button class="small" on.click={on.go_to(number)}>"Go to it"</button>
    </p>
  }
}

// The first unread message that hasn't all been in view.
fn first_unshown(shown: Shown, thread: PrivateTranscript) -> Int? {
  (first, last) = (try thread.first_unread, try thread.last_unread)
  for number in first..=last {
    is_mine = thread.entries.get(number - thread.span.first)?.is_mine == true
    if not is_mine and not shown.has_all_of(number) { return number }
  }

  none
}
