// How a conversation and a private thread fit a small screen.
import test_tabs { BrowserTab, css }
import server/scenarios { wait }
import ./conversations { open_conversation, say_many, transcript }
import ./main { play }
import ./pairs { Trio, pair_up }
import ./people { Name, invited_at }
import ../share/roles { Role }

with scenarios, test_tabs

const screens = [(820, 1180), (844, 390), (915, 412), (1024, 768), (640, 360), (360, 640)]

const long_names: List<Name> = [
  "Mwanaisha Nyamizi Kemilembe Rweyemamu Mwakipesile Juma Hamis",
  "Mary Elizabeth Alexandra Featherstonehaugh Thompson-Whitaker",
  "Grace Mwanaisha Nyamizi Kemilembe Rweyemamu Mwakipesile Juma",
]

expect long_names.all(name => name.char_count() == 60)

// The names are the student's, the mentor's and the chaperone's.
fn paused_with(names: [Name], role: Role = :chaperone) -> Trio {
  trio = pair_up(
    invited_at("student", names[0], :student),
    invited_at("mentor", names[1], :mentor),
    invited_at("chaperone", names[2], role),
  )

  say_many(trio.mentor, trio, 6)
  trio
}

// The messages have a third of the window's height, with no need to scroll to them.
fn expect_room_for_messages(tab: BrowserTab, width: Int, height: Int) {
  log = tab.bounding_box(css(".log"))
  expect min(log.y + log.height, F64(height)) - max(log.y, 0.0) >= F64(height) / 3.0
  for selector in ["html", ".room", ".room > *"] {
    expect not tab.overflows_horizontally(css(selector))
  }

  for box in tab.bounding_boxes(css("a, button, textarea")) {
    expect 0.0 <= box.x and box.x + box.width <= F64(width)
  }
}

test "a chaperone ends a pause, writes, goes to the thread and raises a concern on a small screen" {
  set_time_limit(2m)
  (width, height) = screens[each(0..screens.size)]
  names = each(["Mwanaisha Juma Mwakipesile", "Mary", "Grace"], long_names)
  play(() => {
    trio = paused_with(names)
    for who in [trio.student, trio.mentor] {
      theirs = open_conversation(who, trio)
      theirs.resize(width, height)
      expect_room_for_messages(theirs, width, height)
      theirs.close()
    }

    tab = open_conversation(trio.chaperone, trio)
    tab.resize(width, height)
    expect_room_for_messages(tab, width, height)
    tab.click("Mark 6 reviewed, up to here")
    expect transcript(trio.mentor, trio).standing.pause is none
    tab.type("Write to both of them", "Karibuni")
    tab.click("Send")
    expect transcript(trio.mentor, trio).entries.last()?.text == "Karibuni"

    tab.click("Private messages with {names[0]}")
    expect_room_for_messages(tab, width, height)
    tab.back()
    tab.click("Raise a concern")
    expect not tab.overflows_horizontally(css("html"))
    tab.type("Your note", "Please look")
    tab.click("Raise the concern")
    expect tab.is_visible("Your concern has been raised.")
    expect not tab.overflows_horizontally(css("html"))
  })
}
