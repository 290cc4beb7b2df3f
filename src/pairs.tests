import tasks
import test_tabs { BrowserTab, css }
import server/scenarios { anonymous, becomes_true, checkpoint, wait }
import ./account
import ./conversations
import ./helpers {
  Someone, also_paired, assignment, catch_up, end_pairing, ending_call, hand_over, id_of, invited,
  invited_at, mailed_code, on_screen, open_conversation, pair_up, paired, play, review, say,
  say_many, signed_in, thread_of, threads_of, transcript, whisper,
}
import ./inbox
import ./people
import ./private_messages
import ./reset
import ./reviews

test "a coordinator pairs a student with a mentor, and gives them a chaperone"
    with scenarios, test_tabs {
  play(() => {
    (_, _) = (paired(), invited("Neema", :student))
    office = signed_in("admin").open_tab("/pairs")
    office.click("New pair")
    office.type("Student", "nee")
    office.click("Neema, neema@example.com (0 conversations)")
    office.type("Mentor", "mar")
    office.click("Mary, mary@example.com (1 conversation)")
    office.type("Chaperone", "coord")
    office.click("Coordinator, admin@example.com (0 conversations)")
    office.click("Pair them")
    expect office.texts(css("tbody tr")).sorted() == [
      "Asha Mary Grace 0 of 6 Caught up Not yet",
      "Neema Mary Coordinator 0 of 6 Caught up Not yet",
    ]
  })
}

test "two students with one name are told apart by their addresses, which only a coordinator sees"
    with scenarios, test_tabs {
  play(() => {
    (_, second) =
      (invited_at("n1", "Neema John", :student), invited_at("n2", "Neema John", :student))
    (mary, grace) = (invited("Mary", :mentor), invited("Grace", :chaperone))
    office = signed_in("admin").open_tab("/pairs")
    office.click("New pair")
    office.type("Student", "neema")
    labels = ["n1", "n2"].map(login => "Neema John, {login}@example.com (0 conversations)")
    expect office.texts(css("[role=option]")).sorted() == labels
    office.type("Student", "n2")
    expect office.texts(css("[role=option]")) == labels[1..]

    trio = pair_up(second, mary, grace)
    whisper(second, grace, "Hello")
    tabs = [
      open_conversation(mary, trio),
      open_conversation(grace, trio),
      grace.client.open_tab("/private/{second.id}"),
    ]
    for tab in tabs {
      expect tab.screen().contains("Neema John")
      expect not (tab.screen() + tab.received_text()).contains("@example.com")
    }
  })
}

// Types someone's address in a field, and picks the one person whom that leaves.
fn choose(tab: BrowserTab, field: Str, email: Str) {
  tab.type(field, "John")
  offered = tab.texts(css("[role=option]"))
  expect offered.size > 1 and Set.of(offered).size == offered.size
  tab.type(field, email)
  tab.click(css("[role=option]", showing: email))
}

test "whoever is chosen by their address gets the seat, though everyone has the same name"
    with scenarios, test_tabs {
  set_time_limit(3m)
  chosen = each(0..3)
  successor = (chosen + each(1, 2)) % 3
  play(() => {
    (students, mentors, chaperones) =
      (namesakes(:student), namesakes(:mentor), namesakes(:chaperone))
    office = signed_in("admin").open_tab("/pairs")
    office.click("New pair")
    for field in ["Student", "Mentor", "Chaperone"] {
      choose(office, field, "{field.lower_ascii()}{chosen}@example.com")
    }

    office.click("Pair them")
    for seat in [students, mentors, chaperones] { expect seated(seat) == [chosen] }

    office.click(
      "Actions for Neema John (student{chosen}@example.com) and Neema John (mentor{chosen}@example.com)"
    )
    office.click("Change the chaperone…")
    choose(office, "New chaperone", "chaperone{successor}@example.com")
    office.click("Hand over")
    expect seated(chaperones) == [successor]
  })
}

fn namesakes(role: Role) -> List<Someone> {
  List.filled_by(3, i => invited_at("{role.name}{i}", "Neema John", role))
}

// The positions of those who have a conversation.
fn seated(people: [Someone]) -> List<Int> {
  List
    .filled_by(people.size, i => Int(i))
    .filter(i => people[i].client.send(Server.account.me()).has_conversations)
}

test "a pairing is refused if it's a repeat, or someone doesn't fit their seat" with scenarios {
  play(() => {
    (trio, office, neema) = (paired(), signed_in("admin"), invited("Neema", :student))
    (asha, mary, grace) = (trio.student.id, trio.mentor.id, trio.chaperone.id)
    expect office.send(Server.pairs.add(asha, mary, grace)) fails e
      and e.message == "Those two are already paired."
    expect office.send(Server.pairs.add(grace, mary, grace)) fails e and e.field == "student_id"
    expect office.send(Server.pairs.add(neema.id, asha, grace)) fails e and e.field == "mentor_id"
    expect office.send(Server.pairs.add(neema.id, mary, mary)) fails e and e.field == "chaperone_id"

    office.send(Server.people.set_disabled(grace, true))
    expect office.send(Server.pairs.add(neema.id, mary, grace)) fails e
      and e.field == "chaperone_id"
    expect office.send(Server.pairs.candidates()).chaperones.map(it => it.name) == ["Coordinator"]
  })
}

test "an invitation can't be withdrawn from someone who has been paired" with scenarios {
  play(() => {
    (trio, office) = (paired(), signed_in("admin"))
    office.send(Server.people.invite("Neema", "neema@example.com", :student))
    neema = id_of(office, "Neema")
    _ = office.send(Server.pairs.add(neema, trio.mentor.id, trio.chaperone.id))
    expect office.send(Server.people.withdraw(neema)) fails e and e.message.contains("disable")
  })
}

test "a disabled chaperone is replaced, and the mentor waits for the new one"
    with scenarios, test_tabs {
  play(() => {
    (trio, joyce, admin) = (paired(), invited("Joyce", :coordinator), signed_in("admin"))
    say_many(trio.mentor, trio, 6)
    admin.send(Server.people.set_disabled(trio.chaperone.id, true))
    asha = trio.student.client.open_tab("/private/{trio.chaperone.id}")
    expect asha.has_text(css(".alert"), "Grace can't sign in") and asha.is_enabled("Send")

    office = admin.open_tab("/pairs")
    expect office.is_visible("Chaperone is disabled")
    office.click("Actions for Asha and Mary")
    office.click("Change the chaperone…")
    office.type("New chaperone", "j")
    office.click("Joyce, joyce@example.com (0 conversations)")
    office.click("Hand over")
    expect open_conversation(trio.mentor, trio)
      .is_visible("Joyce has taken over from Grace as chaperone.")
    expect say(trio.mentor, trio, "Hello?") fails e and e.message.contains("when Joyce catches up")

    open_conversation(joyce, trio).click("Mark 6 reviewed, up to here")
    say(trio.mentor, trio, "Hello again")
  })
}

test "a student and the coordinator are warned until her chaperone has joined"
    with scenarios, test_tabs {
  (role, is_handed_over) = (each(Role.chaperone, :coordinator), each(false, true))
  play(() => {
    (other, admin, since) = (paired("Neema", "Mary", "Halima"), signed_in("admin"), checkpoint())
    admin.send(Server.people.invite("Rehema", "rehema@example.com", role))
    (zawadi, rehema_id) = (invited("Zawadi", :student), id_of(admin, "Rehema"))
    code = mailed_code("rehema", since)
    if is_handed_over {
      trio = pair_up(zawadi, other.mentor, other.chaperone)
      hand_over(trio, rehema_id)
    } else {
      _ = admin.send(Server.pairs.add(zawadi.id, other.mentor.id, rehema_id))
    }

    (phone, office) = (zawadi.client.open_tab("/private/{rehema_id}"), admin.open_tab("/pairs"))
    expect phone.texts(css(".alert")) == [
      "Rehema hasn't joined yet, so won't see what you write for now. If it can't wait, tell a teacher whom you trust, or call 116.",
    ]
    phone.type("Write privately to Rehema", "Hello?")
    phone.click("Send")
    expect phone.is_visible("Not seen yet")
    expect office.texts(css("tbody tr")).sorted() == [
      "Neema Mary Halima 0 of 6 Caught up Not yet",
      "Zawadi Mary Rehema 0 of 6 Chaperone hasn't joined Caught up Not yet",
    ]

    anonymous().send(Server.reset.set_password(code, "a-password"))
    expect becomes_true(5s, () => phone.count(css(".alert")) == 0)
    expect becomes_true(5s, () => not office.is_visible("Chaperone hasn't joined"))
    expect threads_of(Someone { id: rehema_id, client: signed_in("rehema") }) == ["Zawadi 1"]
  })
}

test "the old chaperone loses the conversation, and private messages aren't passed on"
    with scenarios {
  play(() => {
    (trio, halima) = (paired(), invited("Halima", :chaperone))
    (asha, grace) = (trio.student, trio.chaperone)
    say(trio.mentor, trio, "Habari?")
    whisper(asha, grace, "For you alone")
    late_review = Server.reviews.mark(trio.id, on_screen(trio))
    hand_over(trio, halima.id)

    expect transcript(grace, trio) fails e and e.kind is :not_found
    expect grace.client.send(late_review) fails e and e.kind is :not_found
    expect threads_of(halima).is_empty() and thread_of(halima, asha).entries.is_empty()
    expect threads_of(asha) == ["Halima 0", "Grace 0"] and threads_of(grace) == ["Asha 1"]
    expect whisper(asha, grace, "More") fails e and e.message.contains("no longer your chaperone")
    expect whisper(grace, asha, "More") fails e and e.message.contains("no longer Asha's")
    whisper(asha, halima, "Hello")
  })
}

test "after a handover, both can read their old thread, and are told why they can't write in it"
    with scenarios, test_tabs {
  play(() => {
    (trio, joyce, halima) =
      (paired(), invited("Joyce", :coordinator), invited("Halima", :chaperone))
    (asha, grace) = (trio.student, trio.chaperone)
    expect hand_over(trio, grace.id, by: joyce) fails e
      and e.message == "Grace is already the chaperone."
    whisper(asha, grace, "Hello")
    hand_over(trio, halima.id, by: joyce)
    expect threads_of(grace) == ["Asha 1"]

    for (reader, other, notice) in [
      (
        asha,
        grace,
        "Grace is no longer your chaperone. Your new one can't see these messages, so tell her anything that she should know.",
      ),
      (grace, asha, "You're no longer Asha's chaperone. Her new one can't see these messages."),
    ] {
      (tab, link) = (reader.client.open_tab("/"), ".threads a[href='/private/{other.id}']")
      expect tab.texts(css("{link} .preview")) == ["From before the chaperone changed"]
      tab.click(css(link))
      expect tab.texts(css(".text")) == ["Hello"] and tab.count(css("textarea")) == 0
      expect tab.texts(css(".alert")) == [notice]
    }

    expect becomes_true(3s, () => threads_of(grace) == ["Asha 0"])
  })
}

test "ending a pairing shuts the mentor out, and the student can still write"
    with scenarios, test_tabs {
  play(() => {
    trio = paired()
    say_many(trio.mentor, trio, 6)
    office = signed_in("admin").open_tab("/pairs")
    office.click("Actions for Asha and Mary")
    office.click("End the pairing…")
    office.click("End it")
    expect office.is_visible("Ended: 6 waiting")

    expect say(trio.mentor, trio, "Hello?") fails e and e.kind is :not_found
    expect transcript(trio.mentor, trio) fails e and e.kind is :not_found
    expect trio.mentor.client.send(Server.inbox.list()).is_empty()
    say(trio.student, trio, "Kwaheri")
    whisper(trio.student, trio.chaperone, "Thank you")
    grace = trio.chaperone.client.open_tab("/")
    expect grace.texts(css(".conversations a > div"))
      == ["Asha 7 to read with Mary (ended) 6 of 6 Ended: 6 waiting"]

    // Nobody is told that the mentor is waiting to write again.
    expect grace.texts(css(".stats dd"))[0] == "0"
    for reader in [trio.student, trio.chaperone] {
      expect open_conversation(reader, trio).count(css(".pause, .pace")) == 0
    }

    expect signed_in("admin").send(Server.pairs.candidates()).mentors[0].conversations == 0
    catch_up(trio)
    expect pair_up(trio.student, trio.mentor, trio.chaperone).id != trio.id
  })
}

test "after an ending the other two write to each other, and a disabled student's chaperone is told"
    with scenarios, test_tabs {
  play(() => {
    (trio, joyce) = (paired(), invited("Joyce", :coordinator))
    end_pairing(trio, by: joyce)
    for (reader, label) in [(trio.student, "Write to Grace"), (trio.chaperone, "Write to Asha")] {
      tab = open_conversation(reader, trio)
      expect tab.texts(css(".alert"))
        == ["This pairing has ended, so Mary can't read or write here."]
      expect tab.name_of(css("textarea")) == label
    }

    joyce.client.send(Server.people.set_disabled(trio.student.id, true))
    grace = trio.chaperone.client.open_tab("/private/{trio.student.id}")
    expect grace.texts(css(".alert"))
      == ["Asha can't sign in at the moment, so won't see what you write for now."]
    expect not grace.screen().contains("116")
  })
}

test "the same two aren't paired again until the mentor's earlier messages are all reviewed"
    with scenarios, test_tabs {
  play(() => {
    (trio, halima, office) = (paired(), invited("Halima", :chaperone), signed_in("admin"))
    say_many(trio.mentor, trio, 5)
    say(trio.student, trio, "This one is never reviewed")
    end_pairing(trio)
    receipts = on_screen(trio)
    review(trio, receipts[..4])
    refusal =
      "They can't be paired again until Mary's earlier messages to Asha have been reviewed by"
    for chaperone in [trio.chaperone, halima] {
      expect pair_up(trio.student, trio.mentor, chaperone) fails e
        and e.message == "{refusal} Grace."
    }

    _ = pair_up(trio.student, invited("Ann", :mentor), trio.chaperone)
    _ = also_paired(trio, "Neema")

    hand_over(trio, halima.id)
    tab = office.open_tab("/pairs")
    tab.click("New pair")
    for (field, name) in [("Student", "Asha"), ("Mentor", "Mary"), ("Chaperone", "Grace")] {
      tab.type(field, name)
      tab.click(css("[role=option]"))
    }

    tab.click("Pair them")
    expect tab.is_visible("{refusal} Halima.")

    halima.client.send(Server.reviews.mark(trio.id, receipts[..5]))
    tab.click("Pair them")
    expect tab.is_visible("They're paired, and can start writing.")
  })
}

test "a message that's sent as the pairing ends is either refused, or prevents a new pairing"
    with scenarios {
  play(() => {
    (trio, office) = (paired(), signed_in("admin"))
    (ending, pairing) =
      (ending_call(trio), Server.pairs.add(trio.student.id, trio.mentor.id, trio.chaperone.id))
    simulate(only: [], () => {
      statuses = tasks.map_index(2, i => {
        if i == 0 {
          return trio.mentor.client.post_call(Server.conversations.send(trio.id, "Hi")).status()
        }

        office.send(ending)
        office.post_call(pairing).status()
      })

      expect statuses == [200, 400] or statuses == [404, 200]
    })
  })
}

test "a coordinator whose screen is behind doesn't undo another's handover" with scenarios {
  play(() => {
    (trio, joyce, office) = (paired(), invited("Joyce", :coordinator), signed_in("admin"))
    as_it_was = assignment(trio)
    joyce.client.send(Server.pairs.hand_over(as_it_was, joyce.id))
    expect office.send(Server.pairs.hand_over(as_it_was, id_of(office, "Coordinator"))) fails e
      and e.code == "changed_elsewhere"
    expect hand_over(trio, trio.mentor.id) fails e and e.field == "chaperone_id"
  })
}

test "a student keeps her thread with a chaperone whose invitation is withdrawn" with scenarios {
  play(() => {
    (trio, office) = (paired(), signed_in("admin"))
    office.send(Server.people.invite("Halima", "halima@example.com", :chaperone))
    halima = id_of(office, "Halima")
    hand_over(trio, halima)
    trio.student.client.send(Server.private_messages.send(halima, "Hello?"))
    hand_over(trio, trio.chaperone.id)
    office.send(Server.people.withdraw(halima))
    expect threads_of(trio.student) == ["Grace 0", "Halima 0"]
    expect office.send(Server.pairs.candidates()).chaperones.all(it => it.id != halima)
  })
}

test "a coordinator who has handed over her last conversation still finds a private message"
    with scenarios, test_tabs {
  play(() => {
    (trio, joyce) = (paired(), invited("Joyce", :coordinator))
    hand_over(trio, joyce.id)
    whisper(trio.student, joyce, "She asked for my number")
    hand_over(trio, trio.chaperone.id)

    tab = joyce.client.open_tab("/")  // where the mail about it leads
    expect tab.texts(css(".threads .line")) == ["Asha 1 new"]
  })
}
