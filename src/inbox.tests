import test_tabs { BrowserTab, css }
import server/scenarios { becomes_true, wait }
import ./conversations
import ./helpers {
  Trio, catch_up, end_pairing, invited, pair_up, paired, paired_at, play, raise_on, say, say_many,
  signed_in,
}
import ./people { Name }

with scenarios, test_tabs

fn also_paired(first: Trio, student: Name) -> Trio {
  pair_up(invited(student, :student), first.mentor, first.chaperone)
}

// Mary mentors six students. The order that they were paired in, the number of unreviewed messages
// and their age would each give a different list from the right one. Times left are rounded down.
fn busy_week() -> Trio {
  quiet = paired("Quiet")
  (chatty, four, aging) =
    (also_paired(quiet, "Chatty"), also_paired(quiet, "Four"), also_paired(quiet, "Aging"))
  (full, stale) = (also_paired(quiet, "Full"), also_paired(quiet, "Stale"))
  say_many(quiet.mentor, quiet, 1)
  catch_up(quiet)
  say_many(stale.mentor, stale, 1)
  say_many(chatty.student, chatty, 9)
  wait(48h)
  say_many(aging.mentor, aging, 1)
  wait(121h)
  say_many(full.mentor, full, 6)
  say_many(four.mentor, four, 4)
  quiet
}

test "a chaperone sees the conversations that are closest to stopping first" {
  play(() => {
    grace = busy_week().chaperone.client.open_tab("/")
    expect grace.texts(css(".conversations a > div")) == [
      "Stale 1 to read with Mary 1 of 6 Paused: waited a week",
      "Full 6 to read with Mary 6 of 6 Paused: six waiting",
      "Aging 1 to read with Mary 1 of 6 Pauses in 1 day",
      "Four 4 to read with Mary 4 of 6 Pauses in 6 days",
      "Chatty 9 to read with Mary",
      "Quiet with Mary",
    ]
    expect grace.texts(css(".stats dd")) == ["2", "21", "1 of 6"]

    grace.click("Read Stale and Mary")
    grace.click("Mark 1 reviewed, up to here")
    expect grace.texts(css(".conversations b"))[..4] == ["Full", "Aging", "Four", "Chatty"]
  })
}

test "a coordinator starts at the pairs, which are in the same order and show no message" {
  play(() => {
    _ = busy_week()
    office = signed_in("admin").open_tab("/")
    expect office.address() == "/pairs"
    expect office.texts(css("tbody tr")) == [
      "Stale Mary Grace 1 of 6 Paused: waited a week Not yet",
      "Full Mary Grace 6 of 6 Paused: six waiting Not yet",
      "Aging Mary Grace 1 of 6 Pauses in 1 day Not yet",
      "Four Mary Grace 4 of 6 Pauses in 6 days Not yet",
      "Chatty Mary Grace 0 of 6 9 from the student to read Not yet",
      "Quiet Mary Grace 0 of 6 Caught up 1 week ago",
    ]
  })
}

test "the going conversations of a mentor on hold come first in both lists, in the usual order" {
  play(() => {
    (full, admin) = (paired("Full"), signed_in("admin"))
    neema = pair_up(invited("Neema", :student), invited("Ann", :mentor), full.chaperone)
    (asha, zawadi) = (also_paired(neema, "Asha"), also_paired(neema, "Zawadi"))
    say_many(full.mentor, full, 6)
    say_many(zawadi.mentor, zawadi, 2)
    end_pairing(asha)
    _ = raise_on(asha, with_hold: true)
    expect full.chaperone.client.open_tab("/").texts(css(".conversations a > div")) == [
      "Zawadi 2 to read with Ann 2 of 6 On hold",
      "Neema with Ann 0 of 6 On hold",
      "Full 6 to read with Mary 6 of 6 Paused: six waiting",
      "Asha with Ann (ended)",
    ]

    office = admin.open_tab("/pairs")
    expect office.texts(css("tbody tr")) == [
      "Zawadi Ann Grace 2 of 6 On hold Not yet",
      "Neema Ann Grace 0 of 6 On hold Not yet",
      "Full Mary Grace 6 of 6 Paused: six waiting Not yet",
      "Asha Ann Grace 0 of 6 Ended Not yet",
    ]
    for _ in 0..2 { office.click(css("th button", showing: "Status")) }
    expect students_in(office) == ["Asha", "Full", "Zawadi", "Neema"]

    admin.send(Server.people.set_disabled(full.chaperone.id, true))
    (status, expected) =
      each(("On hold", "Zawadi Neema"), ("Needs a chaperone", "Zawadi Neema Full Asha"))
    office.reload()
    office.click("Filter by Status")
    office.click(css("label", showing: status))
    expect students_in(office).join(" ") == expected
    expect office.texts(css("tbody tr:first-child .badge")) == ["On hold", "Chaperone is disabled"]
  })
}

fn students_in(office: BrowserTab) -> List<Text> { office.texts(css("tbody tr > :first-child")) }

test "an ended conversation keeps its place in both lists until the mentor's messages are reviewed" {
  play(() => {
    (neema, admin) = (paired("Neema"), signed_in("admin"))
    asha = also_paired(neema, "Asha")
    say_many(neema.mentor, neema, 3)
    say_many(asha.mentor, asha, 5)
    end_pairing(asha)
    wait(1m)
    (grace, office) = (asha.chaperone.client.open_tab("/"), admin.open_tab("/pairs"))
    expect grace.texts(css(".conversations a > div")) == [
      "Asha 5 to read with Mary (ended) 5 of 6 Ended: 5 waiting",
      "Neema 3 to read with Mary 3 of 6 Pauses in 6 days",
    ]
    expect office.texts(css("tbody tr")) == [
      "Asha Mary Grace 5 of 6 Ended: 5 waiting Not yet",
      "Neema Mary Grace 3 of 6 Pauses in 6 days Not yet",
    ]

    catch_up(asha)
    wait(3s)
    expect grace.texts(css(".conversations a > div"))[1] == "Asha with Mary (ended)"
    expect office.texts(css("tbody tr"))[1] == "Asha Mary Grace 0 of 6 Ended now"
  })
}

test "a coordinator sees that messages are waiting in an ended conversation whose chaperone is disabled" {
  play(() => {
    (trio, admin) = (paired_at(:ended), signed_in("admin"))
    admin.send(Server.people.set_disabled(trio.chaperone.id, true))
    expect admin.open_tab("/pairs").texts(css("tbody tr"))
      == ["Asha Mary Grace 1 of 6 Chaperone is disabled Ended: 1 waiting Not yet"]
  })
}

// The rows that one choice of the Status filter finds.
fn filtered(office: BrowserTab, status: Str) -> List<Text> {
  office.visit("/pairs")
  office.click("Filter by Status")
  office.click(css("label", showing: status))
  office.texts(css("tbody tr"))
}

test "a disabled chaperone's pairs still say which is paused, which has ended and which is caught up" {
  set_time_limit(2m)
  play(() => {
    (asha, admin) = (paired(), signed_in("admin"))
    end_pairing(asha)
    _ = pair_up(asha.student, asha.mentor, asha.chaperone)
    say_many(asha.mentor, also_paired(asha, "Zawadi"), 6)
    admin.send(Server.people.set_disabled(asha.chaperone.id, true))

    office = admin.open_tab("/pairs")
    paused: Text = "Zawadi Mary Grace 6 of 6 Chaperone is disabled Paused: six waiting Not yet"
    ended: Text = "Asha Mary Grace 0 of 6 Chaperone is disabled Ended Not yet"
    going: Text = "Asha Mary Grace 0 of 6 Chaperone is disabled Caught up Not yet"
    expect filtered(office, "Paused") == [paused]
    expect filtered(office, "Ended") == [ended]
    expect filtered(office, "Caught up") == [going]
    expect filtered(office, "Needs a chaperone").sorted() == [going, ended, paused]
  })
}

test "whatever a pair's status, disabling its chaperone only adds a flag, and no filter loses it" {
  set_time_limit(3m)
  status = each("On hold", "Paused", "Waiting", "Caught up", "Ended")
  play(() => {
    (quiet, admin) = (busy_week(), signed_in("admin"))
    held = pair_up(quiet.student, invited("Ann", :mentor), quiet.chaperone)
    _ = raise_on(held, with_hold: true)
    for (student, waiting) in [(invited("Done", :student), 0), (invited("Left", :student), 2)] {
      trio = pair_up(student, quiet.mentor, quiet.chaperone)
      say_many(trio.mentor, trio, waiting)
      end_pairing(trio)
    }

    office = admin.open_tab("/pairs")
    before = filtered(office, status)
    admin.send(Server.people.set_disabled(quiet.chaperone.id, true))
    after = filtered(office, status)
    flag = " Chaperone is disabled"
    expect not before.is_empty() and after.map(row => row.replace(flag, "")) == before
    expect after.all(row => row.contains(flag))
  })
}

test "the chaperone's list changes order as time passes, with nothing sent" {
  play(() => {
    asha = paired()
    neema = also_paired(asha, "Neema")
    say_many(asha.mentor, asha, 1)
    wait(48h)
    say_many(neema.mentor, neema, 3)
    wait(36h - 2m)  // Three messages are half of the limit, as three and a half days are.
    grace = asha.chaperone.client.open_tab("/")
    expect grace.texts(css(".conversations b")) == ["Neema", "Asha"]
    wait(3m)
    expect becomes_true(5s, () => grace.texts(css(".conversations b")) == ["Asha", "Neema"])
  })
}

test "a mentor sees their latest conversation first, and a student sees only her own" {
  play(() => {
    asha = paired()
    neema = also_paired(asha, "Neema")
    say(neema.mentor, neema, "How were the exams?")
    wait(1h)
    say(asha.student, asha, "Shikamoo")
    mary = asha.mentor.client.open_tab("/")
    expect mary.texts(css(".conversations b")) == ["Asha", "Neema"]
    expect mary.texts(css(".preview")) == ["Shikamoo", "You: How were the exams?"]
    expect neema.student.client.open_tab("/").texts(css(".conversations .preview"))
      == ["How were the exams?"]
  })
}

test "a message is new until it has been shown, and one's own never are" {
  play(() => {
    trio = paired()
    say_many(trio.mentor, trio, 2)
    say(trio.student, trio, "Sent from another phone")
    asha = trio.student.client.open_tab("/")
    expect asha.texts(css(".conversations .new")) == ["2 new"]
    asha.click(css(".conversations a"))
    expect becomes_true(3s, () => asha.count(css(".new")) == 0)

    asha.visit("/")
    trio.student.client.send(Server.conversations.mark_read(trio.id, each(0, 99)))
    say(trio.mentor, trio, "One more")
    expect becomes_true(3s, () => asha.texts(css(".conversations .new")) == ["1 new"])
    expect trio.mentor.client.send(Server.inbox.list())[0].unread == 1
  })
}

test "someone who hasn't been paired is told so" {
  play(() => {
    tab = invited("Sam", each(:student, :mentor, :chaperone)).client.open_tab("/")
    expect tab.is_visible("You have no conversations yet. The fund's coordinator sets them up.")
  })
}
