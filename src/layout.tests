// How a conversation and a private thread fit a small screen.
import sim
import test_tabs { BrowserTab, css }
import server/scenarios { wait }
import ../share/roles { Role }
import ./helpers {
  Trio, catch_up, end_pairing, hand_over, invited, invited_at, longest_text, open_conversation,
  pair_up, play, raise_on, say, say_many, signed_in, transcript, whisper,
}
import ./people { Name }

with scenarios, test_tabs

const screens = [(820, 1180), (844, 390), (915, 412), (1024, 768), (640, 360), (360, 640)]

const long_names: List<Name> = [
  "Mwanaisha Nyamizi Kemilembe Rweyemamu Mwakipesile Juma Hamis",
  "Mary Elizabeth Alexandra Featherstonehaugh Thompson-Whitaker",
  "Grace Mwanaisha Nyamizi Kemilembe Rweyemamu Mwakipesile Juma",
]

expect long_names.all(name => name.char_count() == 60)

// The names are the student's, the mentor's and the chaperone's.
fn paused_with(names: [Name], role: Role = :chaperone) -> Trio {
  trio = pair_up(
    invited_at("student", names[0], :student),
    invited_at("mentor", names[1], :mentor),
    invited_at("chaperone", names[2], role),
  )

  say_many(trio.mentor, trio, 6)
  trio
}

// The messages have a third of the window's height, with no need to scroll to them.
fn expect_room_for_messages(tab: BrowserTab, width: Int, height: Int) {
  log = tab.bounding_box(css(".log"))
  expect min(log.y + log.height, F64(height)) - max(log.y, 0.0) >= F64(height) / 3.0
  for selector in ["html", ".room", ".room > *"] {
    expect not tab.overflows_horizontally(css(selector))
  }

  for box in tab.bounding_boxes(css("a, button, textarea")) {
    expect 0.0 <= box.x and box.x + box.width <= F64(width)
  }
}

test "a chaperone ends a pause, writes, goes to the thread and raises a concern on a small screen" {
  set_time_limit(2m)
  (width, height) = screens[each(0..screens.size)]
  names = each(["Mwanaisha Juma Mwakipesile", "Mary", "Grace"], long_names)
  play(() => {
    trio = paused_with(names)
    for who in [trio.student, trio.mentor] {
      theirs = open_conversation(who, trio)
      theirs.resize(width, height)
      expect_room_for_messages(theirs, width, height)
      theirs.close()
    }

    tab = open_conversation(trio.chaperone, trio)
    tab.resize(width, height)
    expect_room_for_messages(tab, width, height)
    tab.click("Mark 6 reviewed, up to here")
    expect transcript(trio.mentor, trio).standing.pause is none
    tab.type("Write to both of them", "Karibuni")
    tab.click("Send")
    expect transcript(trio.mentor, trio).entries.last()?.text == "Karibuni"

    tab.click("Private messages with {names[0]}")
    expect_room_for_messages(tab, width, height)
    tab.back()
    tab.click("Raise a concern")
    expect not tab.overflows_horizontally(css("html"))
    tab.type("Your note", "Please look")
    tab.click("Raise the concern")
    expect tab.is_visible("Your concern has been raised.")
    expect not tab.overflows_horizontally(css("html"))
  })
}

test "a phone or a tablet shows all of the last activity and the header's buttons, beside the longest name" {
  set_time_limit(2m)
  width = each(390, 820)
  name = each("Grace Mwanaisha Nyamizi Kemilembe Rweyemamu Mwakipesile Juma", "W".repeat(60))
  play(() => {
    expect name.char_count() == 60
    grace = invited_at("grace", name, :chaperone)
    trio = pair_up(invited("Asha", :student), invited("Mary", :mentor), grace)
    say(trio.mentor, trio, "Habari?")
    say(grace, trio, "Karibuni")
    catch_up(trio)
    wait(2h)
    asha = open_conversation(trio.student, trio)
    asha.resize(width, 800)
    expect asha.texts(css(".room > header .active")) == ["Active 2 hours ago"]
    expect asha.bounding_box(css(".active")).height < 30.0  // It fits on one line.
    for box in asha.bounding_boxes(css(".active, .room > header .button")) {
      expect 0.0 <= box.x and box.x + box.width <= F64(width)
    }

    expect asha.is_visible("Private messages with {name}")
    expect asha.is_visible("Back to the list") == (width == 390)

    for selector in ["html", ".room", ".room > header", ".room hgroup", ".active", ".log"] {
      expect not asha.overflows_horizontally(css(selector))
    }
  })
}

// ## Any screen, with any names and notices

const widest_name: Name = "W".repeat(60)
const widest_names = List.filled(3, widest_name)

type Trouble = paused | on_hold | ended | handed_over | chaperone_disabled

// The smallest screens, those on either side of where the layout changes, and two at random.
fn some_screens() -> List<(Int, Int)> {
  upright = (360 + Sim.below(700), 640 + Sim.below(600))
  sideways = (640 + Sim.below(700), 360 + Sim.below(400))
  [(360, 640), (640, 360), (768, 481), (769, 480), (769, 481), (1280, 481), upright, sideways]
}

// A wheel or a finger has to bring them there, since a test's click can scroll what a person can't.
fn expect_within_reach(tab: BrowserTab, controls: Str, direction: F64, height: Int) {
  if tab.texts(css(controls)).is_empty() { return }

  for _ in 0..2 {
    if is_in_window(tab, controls, height) { return }
    tab.scroll_by(css(".log"), 0.0, direction * 99_000.0)
  }

  expect is_in_window(tab, controls, height)
}

fn is_in_window(tab: BrowserTab, controls: Str, height: Int) -> Bool {
  tab.bounding_boxes(css(controls)).all(it => 0.0 <= it.y and it.y + it.height <= F64(height) + 0.5)
}

test "everyone's messages get a third of any screen, and every control is within reach" {
  set_time_limit(5m)
  trouble = each(Trouble.paused, :on_hold, :ended, :handed_over, :chaperone_disabled)
  (names, role) = each((long_names, Role.chaperone), (widest_names, Role.coordinator))
  play(() => {
    (trio, office) = (paused_with(names, role), signed_in("admin"))
    Trio { student, mentor, chaperone, .. } = copy trio
    for (from, to) in [(student, chaperone), (chaperone, student)] {
      whisper(from, to, longest_text)
    }

    conversation = "/conversations/{trio.id}"
    var pages = [(student, conversation), (student, "/private/{chaperone.id}")].list()
    match trouble {
      :paused => pages.push((mentor, conversation))
      :on_hold => _ = raise_on(trio, with_hold: true)
      :ended => end_pairing(trio)
      :handed_over => {
        successor = invited_at("successor", names[2], :chaperone)
        hand_over(trio, successor.id)
      }
      :chaperone_disabled => office.send(Server.people.set_disabled(chaperone.id, true))
    }

    if trouble is not :chaperone_disabled { pages.push((chaperone, "/private/{student.id}")) }

    // A page that begins past her place has one notice more.
    if trouble is :paused | :on_hold | :ended { pages.push((chaperone, "{conversation}?start=2")) }

    for (who, address) in pages {
      tab = who.client.open_tab(address)
      if tab.count(css("textarea")) > 0 { tab.paste(css("textarea"), "A long draft\n".repeat(20)) }
      for (width, height) in some_screens() {
        tab.resize(width, height)
        expect_room_for_messages(tab, width, height)
        expect_within_reach(tab, ".composer button", 1.0, height)
        expect_within_reach(tab, ".room > header a, .flag a", -1.0, height)
      }

      tab.close()
    }
  })
}
