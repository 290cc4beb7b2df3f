import test_tabs { BrowserTab, TabStorageArea, css }
import server/scenarios { becomes_true, wait }
import ../share/roles { Role }
import ./helpers {
  Stage, Trio, also_paired, end_pairing, hand_over, has_stored, invited, longest_text,
  open_conversation, pair_up, paired, paired_at, play, say, say_many, thread_of, threads_of,
  whisper,
}

with scenarios

test "a student writes privately while her conversation is paused, and her chaperone replies" {
  play(() => {
    trio = paired()
    say_many(trio.mentor, trio, 6)
    expect threads_of(trio.student) == ["Grace 0"] and threads_of(trio.chaperone).is_empty()
    whisper(trio.student, trio.chaperone, "She asked for my number")
    whisper(trio.chaperone, trio.student, "Thank you for telling me")
    expect thread_of(trio.student, trio.chaperone).entries.map(it => (it.is_mine, it.text))
      == [(true, "She asked for my number"), (false, "Thank you for telling me")]
  })
}

// The claims on `send` don't see a panic, or a rule that refuses the change afterward.
test "a student can still write privately when a thousand of her messages are unread" {
  set_time_limit(2m)
  play(() => {
    trio = paired()
    for number in 1..=1_000 { whisper(trio.student, trio.chaperone, "{number}") }
    whisper(trio.student, trio.chaperone, longest_text)
    last = thread_of(trio.chaperone, trio.student).entries.last() else panic("she has just written")
    expect last.number == 1_001 and last.text == longest_text
  })
}

test "a chaperone's unread threads come first, and a late mark doesn't unread one" {
  play(() => {
    Trio { student: asha, mentor: mary, chaperone: grace, .. } = paired()
    neema = pair_up(invited("Neema", :student), mary, grace).student
    for text in ["One", "Two"] { whisper(asha, grace, text) }
    wait(1h)
    whisper(neema, grace, "Three")
    expect threads_of(grace) == ["Neema 1", "Asha 2"]
    for through in [99, 0] {
      grace.client.send(Server.private_messages.mark_read(neema.id, through))
    }

    expect threads_of(grace) == ["Asha 2", "Neema 0"]

    whisper(neema, grace, "Four")
    expect threads_of(grace)[0] == "Neema 1" and thread_of(neema, grace).seen_through == 1
  })
}

test "nobody else has a way into a thread, or can begin one with a student" {
  play(() => {
    trio = paired()
    whisper(trio.student, trio.chaperone, "A secret")
    others = [
      trio.mentor,
      invited("Neema", :student),
      invited("Halima", :chaperone),
      invited("Joyce", :coordinator),
    ]
    for other in others {
      expect threads_of(other).is_empty()
      for target in [trio.student, trio.chaperone] {
        expect thread_of(other, target) fails e and e.kind is :not_found
        expect whisper(other, target, "Hello") fails e and e.kind is :not_found
        expect whisper(target, other, "Hello") fails e and e.kind is :not_found
      }
    }
  })
}

// ## Through the page

test "a private message tops the chaperone's list, and the student sees when it's read"
    with test_tabs {
  play(() => {
    trio = paired()
    (asha, grace) = (open_conversation(trio.student, trio), trio.chaperone.client.open_tab("/"))
    asha.click("Private messages with Grace")
    asha.type("Write privately to Grace", "She asked for my number")
    asha.click("Send")
    expect asha.is_visible("Not seen yet")
    expect becomes_true(3s, () => grace.texts(css(".threads .line")) == ["Asha 1 new"])
    expect grace.texts(css(".rooms h2")) == ["New private messages", "Closest to stopping first"]

    wait(1s)
    grace.click(css(".threads a"))
    expect grace.texts(css(".text")) == ["She asked for my number"]
    expect becomes_true(3s, () => asha.is_visible("Seen"))
    expect grace.texts(css(".rooms h2")) == ["Closest to stopping first", "Private"]
  })
}

test "links lead both people to their thread, whatever has become of the pairing" with test_tabs {
  set_time_limit(3m)
  (role, is_ended, is_handed_over) =
    (each(Role.chaperone, :coordinator), each(false, true), each(false, true))
  play(() => {
    trio = pair_up(invited("Asha", :student), invited("Mary", :mentor), invited("Rehema", role))
    whisper(trio.student, trio.chaperone, "A secret")
    halima = invited("Halima", :chaperone)
    if is_ended { end_pairing(trio) }
    if is_handed_over { hand_over(trio, halima.id) }

    for (reader, other) in [(trio.student, trio.chaperone), (trio.chaperone, trio.student)] {
      is_coordinator = role is :coordinator and reader.id == trio.chaperone.id
      tab = reader.client.open_tab("/account")
      tab.click(if is_coordinator { "Conversations" } else { "Sambamba" })
      tab.click(css(".threads a[href='/private/{other.id}']"))
      expect tab.texts(css(".text")) == ["A secret"]
    }
  })
}

test "a message isn't seen in a hidden tab, or from a later page" with test_tabs {
  play(() => {
    trio = paired()
    grace = trio.chaperone.client.open_tab("/private/{trio.student.id}")
    grace.hide()
    for number in 1..=51 { whisper(trio.student, trio.chaperone, "{number}") }
    wait(5s)
    grace.show()
    wait(5s)
    expect threads_of(trio.chaperone) == ["Asha 51"]
    grace.click("Earlier messages, some unread")
    for _ in 0..10 { grace.scroll_by(css(".log"), 0.0, 400.0) }

    // The last one was in view on the later page.
    expect becomes_true(3s, () => threads_of(trio.chaperone) == ["Asha 0"])
  })
}

test "a mentor's open page is sent nothing when a private message is saved" with test_tabs {
  stage = each(Stage.going, :paused_at_six, :paused_after_a_week, :handed_over, :ended)
  play(() => {
    trio = paired_at(stage)

    // An ended conversation can't be opened, so Mary is then in another with the same chaperone.
    shown = if stage is :ended { also_paired(trio, "Neema") } else { copy trio }

    mary = open_conversation(trio.mentor, shown)
    wait(3s)
    (screen, received) = (mary.screen(), mary.received_text())
    whisper(trio.student, trio.chaperone, "A secret")
    wait(1s)
    trio.chaperone.client.send(Server.private_messages.mark_read(trio.student.id, 1))
    whisper(trio.chaperone, trio.student, "Asante")
    wait(3s)
    expect mary.screen() == screen and mary.received_text() == received
    expect not screen.lower_ascii().contains("private")

    // A message that's for the mentor does show in both.
    say(shown.student, shown, "Nzuri")
    wait(1s)
    expect mary.screen() != screen and mary.received_text() != received
  })
}

test "a private draft isn't stored on the phone, though one to her mentor is" with test_tabs {
  play(() => {
    trio = paired()
    asha = open_conversation(trio.student, trio)
    asha.type("Write to Mary", "Habari za leo")
    asha.hide()
    expect has_stored(asha, "Habari za leo")
    asha.show()
    asha.reload()
    expect asha.value("Write to Mary") == "Habari za leo"

    asha.click("Private messages with Grace")
    asha.type("Write privately to Grace", "She asked for my number")
    asha.hide()
    expect not has_stored(asha, "my number")

    asha.show()
    next = if each(true, false) {
      asha.reload()
      asha
    } else {
      asha.close()
      trio.student.client.open_tab("/private/{trio.chaperone.id}")
    }

    expect next.value("Write privately to Grace") == "" and not next.screen().contains("my number")
    expect not has_stored(next, "my number")
  })
}

test "an unsent private message is back in its field after a link and Back, though more has arrived"
    with test_tabs {
  play(() => {
    trio = paired()
    asha = trio.student.client.open_tab("/private/{trio.chaperone.id}")
    asha.type("Write privately to Grace", "She asked for my number")
    whisper(trio.chaperone, trio.student, "Habari?")
    expect becomes_true(3s, () => asha.is_visible("Habari?"))
    asha.click("Sambamba")
    asha.back()
    expect asha.value("Write privately to Grace") == "She asked for my number"
    expect not has_stored(asha, "my number")
  })
}

test "whoever has the phone next can't go back to a private thread or its draft" with test_tabs {
  play(() => {
    trio = paired()
    whisper(trio.student, trio.chaperone, "An earlier secret")
    phone = open_conversation(trio.student, trio)
    phone.click("Private messages with Grace")
    expect not phone.title().contains("Grace")
    phone.type("Write privately to Grace", "She asked for my number")
    phone.click("Your account")
    phone.click("Sign out")
    phone.back()
    expect phone.is_visible("Karibu") and phone.count(css("textarea")) == 0
    for secret in ["earlier secret", "my number"] {
      expect not phone.screen().contains(secret) and not has_stored(phone, secret)
    }
  })
}
