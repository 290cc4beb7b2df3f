// The coordinator's table of pairs. What she does to a pair is in pairs.tests.
import test_tabs { BrowserTab, css }
import server/scenarios { wait }
import ./helpers {
  Someone, also_paired, busy_week, catch_up, end_pairing, hand_over, id_of, invited, invited_at,
  pair_up, paired, paired_at, play, raise_on, say_many, signed_in,
}
import ./people { Name }

with scenarios, test_tabs

fn students_in(office: BrowserTab) -> List<Text> { office.texts(css("tbody tr > :first-child")) }

// The rows that one choice of the Status filter finds.
fn filtered(office: BrowserTab, status: Str) -> List<Text> {
  office.visit("/pairs")
  office.click("Filter by Status")
  office.click(css("label", showing: status))
  office.texts(css("tbody tr"))
}

// ## Order and status, which the chaperone's list has to agree with

test "a coordinator starts at the pairs, which are in the same order and show no message" {
  play(() => {
    _ = busy_week()
    office = signed_in("admin").open_tab("/")
    expect office.address() == "/pairs"
    expect office.texts(css("tbody tr")) == [
      "Stale Mary Grace 1 of 6 Paused: waited a week Not yet",
      "Full Mary Grace 6 of 6 Paused: six waiting Not yet",
      "Aging Mary Grace 1 of 6 Pauses in 1 day Not yet",
      "Four Mary Grace 4 of 6 Pauses in 6 days Not yet",
      "Chatty Mary Grace 0 of 6 9 from the student to read Not yet",
      "Quiet Mary Grace 0 of 6 Caught up 1 week ago",
    ]
  })
}

test "the going conversations of a mentor on hold come first in both lists, in the usual order" {
  play(() => {
    (full, admin) = (paired("Full"), signed_in("admin"))
    neema = pair_up(invited("Neema", :student), invited("Ann", :mentor), full.chaperone)
    (asha, zawadi) = (also_paired(neema, "Asha"), also_paired(neema, "Zawadi"))
    say_many(full.mentor, full, 6)
    say_many(zawadi.mentor, zawadi, 2)
    end_pairing(asha)
    _ = raise_on(asha, with_hold: true)
    expect full.chaperone.client.open_tab("/").texts(css(".conversations a > div")) == [
      "Zawadi 2 to read with Ann 2 of 6 On hold",
      "Neema with Ann 0 of 6 On hold",
      "Full 6 to read with Mary 6 of 6 Paused: six waiting",
      "Asha with Ann (ended)",
    ]

    office = admin.open_tab("/pairs")
    expect office.texts(css("tbody tr")) == [
      "Zawadi Ann Grace 2 of 6 On hold Not yet",
      "Neema Ann Grace 0 of 6 On hold Not yet",
      "Full Mary Grace 6 of 6 Paused: six waiting Not yet",
      "Asha Ann Grace 0 of 6 Ended Not yet",
    ]
    for _ in 0..2 { office.click(css("th button", showing: "Status")) }
    expect students_in(office) == ["Asha", "Full", "Zawadi", "Neema"]

    admin.send(Server.people.set_disabled(full.chaperone.id, true))
    (status, expected) =
      each(("On hold", "Zawadi Neema"), ("Needs a chaperone", "Zawadi Neema Full Asha"))
    office.reload()
    office.click("Filter by Status")
    office.click(css("label", showing: status))
    expect students_in(office).join(" ") == expected
    expect office.texts(css("tbody tr:first-child .badge")) == ["On hold", "Chaperone is disabled"]
  })
}

test "an ended conversation keeps its place in both lists until the mentor's messages are reviewed" {
  play(() => {
    (neema, admin) = (paired("Neema"), signed_in("admin"))
    asha = also_paired(neema, "Asha")
    say_many(neema.mentor, neema, 3)
    say_many(asha.mentor, asha, 5)
    end_pairing(asha)
    wait(1m)
    (grace, office) = (asha.chaperone.client.open_tab("/"), admin.open_tab("/pairs"))
    expect grace.texts(css(".conversations a > div")) == [
      "Asha 5 to read with Mary (ended) 5 of 6 Ended: 5 waiting",
      "Neema 3 to read with Mary 3 of 6 Pauses in 6 days",
    ]
    expect office.texts(css("tbody tr")) == [
      "Asha Mary Grace 5 of 6 Ended: 5 waiting Not yet",
      "Neema Mary Grace 3 of 6 Pauses in 6 days Not yet",
    ]

    catch_up(asha)
    wait(3s)
    expect grace.texts(css(".conversations a > div"))[1] == "Asha with Mary (ended)"
    expect office.texts(css("tbody tr"))[1] == "Asha Mary Grace 0 of 6 Ended now"
  })
}

test "at five messages, everyone but the student is shown that one is left" {
  play(() => {
    (trio, joyce) = (paired(), invited("Joyce", :coordinator))
    say_many(trio.mentor, trio, 5)
    for who in [trio.chaperone, trio.mentor] {
      expect who.client.open_tab("/").texts(css(".conversations .line")).last()
        == "5 of 6 One message left"
    }

    expect joyce.client.open_tab("/pairs").texts(css("tbody tr"))
      == ["Asha Mary Grace 5 of 6 One message left Not yet"]
    hers = trio.student.client.open_tab("/").screen()
    expect hers.contains("Mary") and not hers.contains("5 of 6")
    expect not hers.contains("One message left")
  })
}

// ## A chaperone who can't sign in

test "a coordinator sees that messages are waiting in an ended conversation whose chaperone is disabled" {
  play(() => {
    (trio, admin) = (paired_at(:ended), signed_in("admin"))
    admin.send(Server.people.set_disabled(trio.chaperone.id, true))
    expect admin.open_tab("/pairs").texts(css("tbody tr"))
      == ["Asha Mary Grace 1 of 6 Chaperone is disabled Ended: 1 waiting Not yet"]
  })
}

test "a disabled chaperone's pairs still say which is paused, which has ended and which is caught up" {
  set_time_limit(2m)
  play(() => {
    (asha, admin) = (paired(), signed_in("admin"))
    end_pairing(asha)
    _ = pair_up(asha.student, asha.mentor, asha.chaperone)
    say_many(asha.mentor, also_paired(asha, "Zawadi"), 6)
    admin.send(Server.people.set_disabled(asha.chaperone.id, true))

    office = admin.open_tab("/pairs")
    paused: Text = "Zawadi Mary Grace 6 of 6 Chaperone is disabled Paused: six waiting Not yet"
    ended: Text = "Asha Mary Grace 0 of 6 Chaperone is disabled Ended Not yet"
    going: Text = "Asha Mary Grace 0 of 6 Chaperone is disabled Caught up Not yet"
    expect filtered(office, "Paused") == [paused]
    expect filtered(office, "Ended") == [ended]
    expect filtered(office, "Caught up") == [going]
    expect filtered(office, "Needs a chaperone").sorted() == [going, ended, paused]
  })
}

test "whatever a pair's status, disabling its chaperone only adds a flag, and no filter loses it" {
  set_time_limit(3m)
  status = each("On hold", "Paused", "Waiting", "Caught up", "Ended")
  play(() => {
    (quiet, admin) = (busy_week(), signed_in("admin"))
    held = pair_up(quiet.student, invited("Ann", :mentor), quiet.chaperone)
    _ = raise_on(held, with_hold: true)
    for (student, waiting) in [(invited("Done", :student), 0), (invited("Left", :student), 2)] {
      trio = pair_up(student, quiet.mentor, quiet.chaperone)
      say_many(trio.mentor, trio, waiting)
      end_pairing(trio)
    }

    office = admin.open_tab("/pairs")
    before = filtered(office, status)
    admin.send(Server.people.set_disabled(quiet.chaperone.id, true))
    after = filtered(office, status)
    flag = " Chaperone is disabled"
    expect not before.is_empty() and after.map(row => row.replace(flag, "")) == before
    expect after.all(row => row.contains(flag))
  })
}

// Returns the id of a chaperone who has been invited, and hasn't joined.
fn invite_halima(coordinator: Someone) -> Text {
  coordinator.client.send(Server.people.invite("Halima", "halima@example.com", :chaperone))
  id_of(coordinator.client, "Halima")
}

test "a chaperone who hasn't joined is flagged, but only a disabled one's pair needs another" {
  set_time_limit(2m)
  play(() => {
    (trio, joyce) = (paired_at(:paused_at_six), invited("Joyce", :coordinator))
    halima_id = invite_halima(joyce)
    hand_over(trio, halima_id, by: joyce)

    // A filter only offers what some row has.
    other = pair_up(invited("Neema", :student), trio.mentor, trio.chaperone)
    joyce.client.send(Server.people.set_disabled(other.chaperone.id, true))
    neema: Text = "Neema Mary Grace 0 of 6 Chaperone is disabled Caught up Not yet"

    office = joyce.client.open_tab("/pairs")
    expect filtered(office, "Paused")
      == ["Asha Mary Halima 6 of 6 Chaperone hasn't joined Paused: six waiting Not yet"]
    expect filtered(office, "Needs a chaperone") == [neema]

    joyce.client.send(Server.people.set_disabled(halima_id, true))
    asha: Text = "Asha Mary Halima 6 of 6 Chaperone is disabled Paused: six waiting Not yet"
    expect filtered(office, "Paused") == [asha]
    expect filtered(office, "Needs a chaperone") == [asha, neema]
  })
}

test "a hold comes after the flag of a chaperone who hasn't joined, and before a disabled one's" {
  play(() => {
    (trio, joyce) = (paired_at(:paused_at_six), invited("Joyce", :coordinator))
    _ = raise_on(trio, with_hold: true)
    halima_id = invite_halima(joyce)
    hand_over(trio, halima_id, by: joyce)
    office = joyce.client.open_tab("/pairs")
    expect office.texts(css("tbody .badge")) == ["Chaperone hasn't joined", "On hold"]

    joyce.client.send(Server.people.set_disabled(halima_id, true))
    office.reload()
    expect office.texts(css("tbody .badge")) == ["On hold", "Chaperone is disabled"]
  })
}

// ## Namesakes

test "the table of pairs shows the address beside a name that two people share, and no other" {
  play(() => {
    (asha, admin) = (paired(), signed_in("admin"))
    for login in ["n1", "n2"] {
      _ = pair_up(invited_at(login, "Neema John", :student), asha.mentor, asha.chaperone)
    }

    // A withdrawn invitation leaves no namesake behind.
    admin.send(Server.people.invite("Asha", "mistyped@example.com", :student))
    everyone = admin.send(Server.people.list())
    for it in everyone.filter(it => it.status is :invited) {
      admin.send(Server.people.withdraw(it.id))
    }

    office = admin.open_tab("/pairs")
    expect office.texts(css("tbody tr")).sorted() == [
      "Asha Mary Grace 0 of 6 Caught up Not yet",
      "Neema John (n1@example.com) Mary Grace 0 of 6 Caught up Not yet",
      "Neema John (n2@example.com) Mary Grace 0 of 6 Caught up Not yet",
    ]

    (_, _) = (invited_at("m2", " MARY", :student), invited_at("g2", "Grace", :coordinator))
    office.reload()
    expect office.texts(css("tbody tr")).min()
      == "Asha Mary (mary@example.com) Grace (grace@example.com) 0 of 6 Caught up Not yet"
  })
}

test "the questions before a handover and an ending tell namesakes apart too" {
  play(() => {
    _ = paired()
    for name in ["Asha", "Mary", "Grace"] {
      _ = invited_at("{name.lower_ascii()}2", name, :student)
    }

    (asha, mary) = ("Asha (asha@example.com)", "Mary (mary@example.com)")
    office = signed_in("admin").open_tab("/pairs")
    office.click("Actions for {asha} and {mary}")
    (choice, words) = each(
      ("Change the chaperone…", "Grace (grace@example.com) chaperones {asha} and {mary} now."),
      ("End the pairing…", "End the pairing of {asha} and {mary}?"),
    )
    office.click(choice)
    expect office.has_text(css("dialog[open]"), words)
  })
}

test "namesakes are told apart though one has a no-break space, or a zero-width one" {
  set_time_limit(2m)
  names: List<Name> = ["Neema Juma", "Neema\u{a0}Juma", "Neema\u{200b} Juma"]
  present: List<Int> = each([0, 1, 2], [0, 1], [0, 2], [1, 2])
  play(() => {
    other = pair_up(
      invited_at("other", "Neema Jumaa", :student),
      invited("Mary", :mentor),
      invited("Grace", :chaperone),
    )

    trios = present.map(i => {
      pair_up(invited_at("n{i}", names[i], :student), other.mentor, other.chaperone)
    })

    _ = raise_on(trios[1])
    admin = signed_in("admin")
    office = admin.open_tab("/pairs")
    expect office.texts(css("tbody tr > :first-child")).map(address_in).sorted()
      == [Text("")] + present.map(i => "n{i}@example.com)")
    office.visit("/concerns/{trios[1].id}/1")
    expect address_in(office.texts(css(".seats dd"))[0]) == "n{present[1]}@example.com)"

    saved = admin.send(Server.people.list()).map(it => it.name)
    expect present.all(i => saved.has(names[i]))
  })
}

fn address_in(label: Text) -> Text { Text(label.cut('(').1 else "") }
