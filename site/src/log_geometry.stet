// Where the private log and its messages are on the screen, and how to move it. This finds them by
// the ids that private_log.stet and private_entries.stet give them.
import browser
import page
import ./shown { Rows }

// ## Measuring

// The top and the bottom of as much of the log as can be seen.
pub data Edges { top: F64, bottom: F64 }

// Some of the log may have been scrolled away with the header, or be hidden by a phone's keyboard
// or a pinch.
pub fn edges_of_view() -> Edges? {
  (log, room) = (try page.rect("#private-log"), try page.rect(".room"))
  (top, bottom) = (max(log.y, room.y), min(log.y + log.height, room.y + room.height))
  viewport = window.visual_viewport else return Edges { top, bottom }
  Edges {
    top: max(top, viewport.offset_top),
    bottom: min(bottom, viewport.offset_top + viewport.height),
  }
}

// A message's height, and the rows that are between the edges. Those may lie above or below it.
pub fn measure(number: Int, edges: Edges) -> (Int, Rows)? {
  box = try bubble_of(number)
  in_view = Rows { top: pixels(edges.top - box.y), bottom: pixels(edges.bottom - box.y) }
  (pixels(box.height), in_view)
}

pub fn is_at_foot() -> Bool {
  log_element() is some(log) and log.scroll_top + 1.0 >= F64(log.scroll_height - log.client_height)
}

// Has the observer called now, and whenever the log is scrolled or resized, until the calling task
// ends. That's just before the screen is painted. Any sooner, the log may be at a place that nobody
// will see.
pub fn observe_view(observer: ResizeObserver) {
  log = log_element() else return

  // The log grows as the notice goes, which the browser only allows at that point if something
  // round the log is being observed.
  room = log.parent_element else return
  for element in [room, log] { observer.observe(element) }
  window.on_scroll(_ => observe_again(observer, room), capture: true)
  if window.visual_viewport is some(viewport) {
    viewport.on_scroll(_ => observe_again(observer, room))
    viewport.on_resize(_ => observe_again(observer, room))
  }
}

// Has the observer called once more, though nothing has changed size.
fn observe_again(observer: ResizeObserver, element: Element) {
  observer.unobserve(element)
  observer.observe(element)
}

fn log_element() -> Element? { document.get_element_by_id("private-log") }

fn bubble_of(number: Int) -> page.Rect? { page.rect("#private-{number} .bubble") }

fn pixels(length: F64) -> Int {
  length.round().to_int() else panic("a box's size is a number")
}

// ## Scrolling

// How many pixels are left above the place that she goes to, so that no line is cut in half.
const lead_in = 36.0

// Goes to a message's top, or to that row if it's too long to be shown whole.
pub fn scroll_to(number: Int, row: Int = 0) {
  box = bubble_of(number) else return
  Edges { top, bottom } = edges_of_view() else return
  log = log_element() else return
  skipped = if box.height + lead_in <= bottom - top { 0 } else { row }
  log.scroll_top += box.y + F64(skipped) - lead_in - top
}

pub fn scroll_to_foot() {
  log = log_element() else return
  log.scroll_top = F64(log.scroll_height)
}
