// When a private message counts as seen, which depends on what has been on its reader's screen.
import test_tabs { BrowserTab, css }
import server/scenarios { becomes_true, checkpoint, wait }
import ./conversations { MessageText }
import ./helpers { Someone, paired, play, signed_in, thread_of, whisper }
import ./people
import ./private_messages

with scenarios, test_tabs

const out_of_view = "An unread message is out of view."

// 1,300 characters, which is more than a phone's screen holds.
const about_fees: MessageText =
  "My aunt says that the fees for next term are due on Friday, too. ".repeat(20)

// The writer and the reader.
fn two_people(reader_is_student: Bool = false) -> (Someone, Someone) {
  trio = paired()
  if reader_is_student { (trio.chaperone, trio.student) } else { (trio.student, trio.chaperone) }
}

fn open_on_phone(reader: Someone, writer: Someone) -> BrowserTab {
  tab = reader.client.open_tab("/")
  tab.resize(390, 800)
  tab.click(css(".threads a[href='/private/{writer.id}']"))
  wait(1s)
  tab
}

// Sends the numbers from `first` to `last`, a message each.
fn whisper_numbers(writer: Someone, reader: Someone, first: Int, last: Int) {
  for number in first..=last { whisper(writer, reader, "{number}") }
}

fn unread(reader: Someone) -> Int {
  reader.client.send(Server.private_messages.list()).sum(thread => thread.unread)
}

fn is_wholly_in_view(tab: BrowserTab, text: Str) -> Bool {
  (box, log) = (tab.bounding_box(css(".text", text: text.trim())), tab.bounding_box(css(".log")))
  log.y <= box.y and box.y + box.height <= log.y + log.height
}

// Scrolls by less than a screen at a time, as someone who is reading does.
fn scroll_through(tab: BrowserTab, direction: F64, screens: Int) {
  for _ in 0..screens { tab.scroll_by(css(".log"), 0.0, direction * 400.0) }
  wait(1s)
}

// Scenes start at noon in Tanzania, so any 24 hours have one morning.
fn mails_in_a_day() -> Int {
  since = checkpoint()
  wait(24h)
  since.outgoing_calls("MAIL grace@example.com").size
}

test "a thread opens at its first unread message, and a long one is unread until she's through it" {
  set_time_limit(2m)
  play(() => {
    (asha, grace) = two_people()
    whisper(asha, grace, "He asked me to meet him alone")
    whisper(asha, grace, about_fees)
    phone = open_on_phone(grace, asha)
    expect is_wholly_in_view(phone, "He asked me to meet him alone")
      and not is_wholly_in_view(phone, about_fees)
    expect phone.is_visible(out_of_view)
    phone.click("Back to the list")
    expect phone.texts(css(".threads .line")) == ["Asha 1 new"]
    hers = open_on_phone(asha, grace)
    expect hers.is_visible("Not seen yet")
    for tab in [phone, hers] { tab.close() }
    wait(1h)
    expect mails_in_a_day() == 1

    again = open_on_phone(grace, asha)
    expect unread(grace) == 1
    scroll_through(again, 1.0, 3)
    expect not again.is_visible(out_of_view)
    later = open_on_phone(asha, grace)
    expect later.is_visible("Seen")
    for tab in [again, later] { tab.close() }
    expect mails_in_a_day() == 0
  })
}

test "a message that arrives while she has scrolled up moves nothing, and waits for her to go to it" {
  set_time_limit(2m)
  (reader_is_student, count) = each((false, 30), (true, 30), (false, 50))
  play(() => {
    (writer, reader) = two_people(reader_is_student)
    whisper_numbers(writer, reader, 1, count)
    reader.client.send(Server.private_messages.mark_read(writer.id, count))
    (phone, writers) = (open_on_phone(reader, writer), open_on_phone(writer, reader))
    expect is_wholly_in_view(phone, "{count}") and not phone.is_visible(out_of_view)
    phone.scroll_by(css(".log"), 0.0, -9_000.0)
    first = phone.bounding_box(css(".text", text: "1"))

    whisper(writer, reader, "Please call me")
    wait(5s)
    expect writers.is_visible("Not seen yet") and phone.is_visible(out_of_view)
    expect is_wholly_in_view(phone, "1") and phone.bounding_box(css(".text", text: "1")) == first

    phone.click("Go to it")
    expect is_wholly_in_view(phone, "Please call me") and not phone.is_visible(out_of_view)
    expect becomes_true(3s, () => writers.is_visible("Seen"))
  })
}

test "replying without scrolling leaves unread what was never in view, and all that's after it" {
  set_time_limit(2m)
  play(() => {
    (asha, grace) = two_people()
    whisper_numbers(asha, grace, 1, 40)
    phone = open_on_phone(grace, asha)
    left = unread(grace)
    expect 30 < left < 40
      and is_wholly_in_view(phone, "1")
      and is_wholly_in_view(phone, "{40 - left}")

    phone.type("Write privately to Asha", "I'm here")
    phone.click("Send")
    wait(1s)
    expect is_wholly_in_view(phone, "40") and is_wholly_in_view(phone, "I'm here")
    expect unread(grace) == left and thread_of(asha, grace).seen_through == 40 - left
    expect phone.is_visible(out_of_view)

    scroll_through(phone, -1.0, 9)
    expect unread(grace) == 0 and not phone.is_visible(out_of_view)

    // Another reply takes her back to the foot, where the log keeps up with what arrives.
    phone.type("Write privately to Asha", "Tell me more")
    phone.click("Send")
    whisper(asha, grace, "Asante")
    wait(2s)
    expect is_wholly_in_view(phone, "Asante") and unread(grace) == 0
  })
}

test "with over a page unread it opens at the first, and her reply doesn't skip the rest" {
  set_time_limit(2m)
  play(() => {
    (asha, grace) = two_people()
    whisper_numbers(asha, grace, 1, 70)
    grace.client.send(Server.private_messages.mark_read(asha.id, 5))
    phone = open_on_phone(grace, asha)
    left = unread(grace)
    expect is_wholly_in_view(phone, "6") and 55 < left < 65

    phone.type("Write privately to Asha", "I'm here")
    phone.click("Send")
    wait(1s)
    expect is_wholly_in_view(phone, "I'm here") and unread(grace) == left

    // Each press shows the next that she hasn't had, on whichever page that is.
    for _ in 0..12 {
      if unread(grace) == 0 { break }
      next = 71 - unread(grace)
      phone.click("Go to it")
      wait(1s)
      expect is_wholly_in_view(phone, "{next}")
    }

    expect unread(grace) == 0 and not phone.is_visible(out_of_view)
  })
}

test "once she has replied, the latest page opens at its foot though earlier ones are unread" {
  set_time_limit(2m)
  play(() => {
    (asha, grace) = two_people()
    whisper_numbers(asha, grace, 1, 70)
    phone = open_on_phone(grace, asha)
    phone.type("Write privately to Asha", "I'm here")
    phone.click("Send")
    wait(1s)
    phone.click("Go to it")
    wait(1s)
    left = unread(grace)

    phone.back()
    wait(1s)
    expect is_wholly_in_view(phone, "I'm here") and unread(grace) == left
    expect phone.is_visible(out_of_view)
  })
}

test "the button takes her through the longest message, and turning her phone skips none of it" {
  set_time_limit(2m)
  play(() => {
    (asha, grace) = two_people()
    whisper(asha, grace, "Habari za leo, mwalimu? ".repeat(83))
    phone = open_on_phone(grace, asha)
    phone.resize(640, 360)
    phone.scroll_by(css(".log"), 0.0, 9_000.0)
    wait(1s)
    expect unread(grace) == 1

    for _ in 0..12 {
      if phone.is_visible(out_of_view) { phone.click("Go to it") }
    }

    expect becomes_true(3s, () => unread(grace) == 0)
  })
}

test "what arrives in view is seen, though not once the session has ended" {
  set_time_limit(2m)
  play(() => {
    (asha, grace) = two_people()
    whisper(asha, grace, "Shikamoo")
    phone = open_on_phone(grace, asha)
    for number in 1..=12 {
      whisper(asha, grace, "{number}")
      wait(2s)
      expect unread(grace) == 0 and not phone.is_visible(out_of_view)
    }

    for is_disabled in [true, false] {
      signed_in("admin").send(Server.people.set_disabled(grace.id, is_disabled))
    }

    whisper(asha, grace, "Please call me")
    wait(5s)
    expect thread_of(asha, grace).seen_through == 13
  })
}

// ## Any thread, against a plain model
// The model ticks off each row of pixels that a message has had inside the log. It goes by where
// the browser has put things, and by nothing that the page has worked out.

type Length = one_line | half_a_screen | three_screens
type Scroll = a_little | a_long_way

type Step =
  | arrives(Length)
  | arrive_while_hidden(Length, Length)
  | scroll_up(Scroll)
  | scroll_down(Scroll)
  | reply
  | reload

type Backlog = List<Length> where it.size <= 4
type Steps = List<Step> where it.size <= 8

// By each of the writer's messages, in order.
data Model { rows_shown: List<List<Bool>> = [] }

fn Model.look(edit self, tab: BrowserTab) {
  theirs = css(".message:not(.mine) .bubble")
  if tab.count(theirs) == 0 { return }

  log = tab.bounding_box(css(".log"))
  for i, box in tab.bounding_boxes(theirs) {
    height = box.height.round().to_int_clamped(0, 10_000)
    if i == @rows_shown.size { @rows_shown.push(List.filled(height, false)) }
    for row in 0..height {
      if log.y < box.y + F64(row) + 0.5 <= log.y + log.height { @rows_shown[i][row] = true }
    }
  }
}

fn Model.seen(self) -> Int {
  @rows_shown.find_where(rows => rows.has(false)) else @rows_shown.size
}

table Length.text(self) -> Text {
  :one_line      => "Please call me"
  :half_a_screen => "Habari\n".repeat(12)
  :three_screens => "Habari\n".repeat(90)
}

table Scroll.pixels(self) -> F64 {
  :a_little   => 450.0
  :a_long_way => 9_000.0
}

fn compare_with_model(reader_is_student: Bool, backlog: [Length], steps: [Step]) {
  play(() => {
    (writer, reader) = two_people(reader_is_student)
    whisper(reader, writer, "Karibu")
    for length in backlog { whisper(writer, reader, length.text()) }
    tab = open_on_phone(reader, writer)
    var model = Model {}, sent = backlog.size
    check_screen(edit model, tab, reader, sent)

    for step in steps {
      match step {
        :arrives(length) => {
          whisper(writer, reader, length.text())
          sent += 1
        }
        :arrive_while_hidden(first, second) => {
          tab.hide()
          for length in [first, second] { whisper(writer, reader, length.text()) }
          sent += 2
          wait(2s)
          tab.show()
        }
        :scroll_up(scroll) => tab.scroll_by(css(".log"), 0.0, -scroll.pixels())
        :scroll_down(scroll) => tab.scroll_by(css(".log"), 0.0, scroll.pixels())
        :reply => {
          tab.type(css("textarea"), "Asante")
          tab.click("Send")
        }
        :reload => {
          model.rows_shown.truncate(model.seen())
          tab.reload()
        }
      }

      wait(2s)
      check_screen(edit model, tab, reader, sent)
    }
  })
}

fn check_screen(edit model: Model, tab: BrowserTab, reader: Someone, sent: Int) {
  model.look(tab)
  expect unread(reader) == sent - model.seen()
  expect tab.is_visible(out_of_view) == (model.seen() < sent)
}

test "just what has been wholly in view is seen, up to the first that hasn't" (
  reader_is_student: Bool,
  backlog: Backlog,
  steps: Steps,
) {
  set_time_limit(5m)
  compare_with_model(reader_is_student, backlog, steps)
}

// Her reply takes "Not seen yet" from an earlier message, which moves the rest up until the log has
// jumped to its foot.
test "the model agrees when the log is out of place for less than a frame" {
  compare_with_model(false, [:half_a_screen, :half_a_screen], [:arrives(:three_screens), :reply])
}
