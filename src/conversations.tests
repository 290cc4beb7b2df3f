import tasks
import test_tabs { BrowserTab, css }
import server/scenarios { becomes_true, anonymous, kill, start, wait }
import ./helpers {
  Someone, also_paired, invited, longest_text, open_conversation, paired, play, say, say_many,
  signed_in, transcript,
}

with scenarios

test "all three see every message, and who wrote it" {
  play(() => {
    trio = paired()
    say(trio.mentor, trio, "Habari?")
    say(trio.student, trio, "Nzuri")
    say(trio.chaperone, trio, "Karibuni")
    for reader in [trio.student, trio.mentor, trio.chaperone] {
      seen = transcript(reader, trio)
      expect seen.chaperone == "Grace" and seen.entries.count(it => it.is_mine) == 1
      expect seen.entries.map(it => "{it.author}: {it.text}")
        == ["Mary: Habari?", "Asha: Nzuri", "Grace: Karibuni"]
    }
  })
}

test "the seventh message is refused, but the student and the chaperone still write" {
  play(() => {
    trio = paired()
    say_many(trio.student, trio, 8)
    say_many(trio.mentor, trio, 6)
    expect say(trio.mentor, trio, "7") fails e
      and e.message
        == "Not sent: six of your messages are waiting to be reviewed. You can write again when Grace catches up."
    say(trio.student, trio, "Are you there?")
    say(trio.chaperone, trio, "I'll read these tonight")
    expect say(trio.mentor, trio, "7") fails _
  })
}

// The claims on `send` don't see a panic, or a rule that refuses the change afterward.
test "a student can still write when a thousand of her messages have waited for months" {
  set_time_limit(2m)
  play(() => {
    trio = paired()
    say_many(trio.mentor, trio, 6)
    say_many(trio.student, trio, 1_000)
    wait(24h * 100)
    asha = Someone { ..trio.student, client: signed_in("asha") }
    say(asha, trio, longest_text)
    last = transcript(asha, trio).entries.last() else panic("she has just written")
    expect last.number == 1_007 and last.text == longest_text
  })
}

test "a week stops the mentor, counted from their oldest message and through a restart" {
  play(() => {
    trio = paired()
    say(trio.student, trio, "The student's wait doesn't count")
    wait(48h)
    say(trio.mentor, trio, "Monday")
    wait(167h)
    say(trio.mentor, trio, "An hour to spare")
    kill()
    start([])
    wait(1h)
    expect say(trio.mentor, trio, "Late") fails e and e.message.contains("has waited a week")
    say(trio.student, trio, "I can still write")
  })
}

test "of ten messages that are sent at once, only those within the limit are saved" {
  play(() => {
    trio = paired()
    say_many(trio.mentor, trio, 2)
    simulate(only: [], () => {
      replies = tasks.map_index(10, i => {
        trio.mentor.client.post_call(Server.conversations.send(trio.id, "At once {i}"))
      })

      expect replies.count(reply => reply.status() == 200) == 4
      expect replies.count(reply => reply.contains("six of your messages")) == 6
      expect transcript(trio.student, trio).entries.size == 6
    })
  })
}

test "a message is saved once, even if the server crashes or its disk fails" {
  play(() => {
    trio = paired()
    same_call = trio.mentor.client.with_header("idempotency-key", "first-message")
    _ = simulate(() => same_call.post_call(Server.conversations.send(trio.id, "Habari?")))
    same_call.send(Server.conversations.send(trio.id, "Habari?"))
    expect transcript(trio.student, trio).standing.waiting == 1
  })
}

test "each of a mentor's conversations has its own limit" {
  play(() => {
    first = paired()
    second = also_paired(first, "Neema")
    say_many(first.mentor, first, 6)
    say(first.mentor, second, "Habari, Neema?")
    expect transcript(first.mentor, second).entries.size == 1
  })
}

test "nobody else reads or writes in a conversation, not even a coordinator" {
  play(() => {
    trio = paired()
    stranger = invited("Sam", each(:student, :mentor, :chaperone, :coordinator))
    expect transcript(stranger, trio) fails e and e.kind is :not_found
    expect say(stranger, trio, "Hello") fails e and e.kind is :not_found
    expect anonymous().send(Server.conversations.open(trio.id, none)) fails e
      and e.kind is :signed_out
  })
}

test "a long conversation comes in pages, which leave nothing out" {
  play(() => {
    trio = paired()
    say_many(trio.student, trio, 51)
    latest = transcript(trio.mentor, trio)
    expect latest.entries.map(it => it.text) == List.filled_by(50, i => "{i + 2}")
    expect latest.span.earlier == 1 and latest.span.later is none
    oldest = transcript(trio.mentor, trio, each(1, 0, -1_000_000))
    expect oldest.entries[0].text == "1" and oldest.span.earlier is none and oldest.span.later == 51
  })
}

// ## Through the page

test "a message shows on the other screens as it's sent, and says who is reading" with test_tabs {
  play(() => {
    trio = paired()
    (asha, mary) = (open_conversation(trio.student, trio), open_conversation(trio.mentor, trio))
    for tab in [asha, mary] { expect tab.is_visible("Chaperone: Grace") }
    mary.type("Write to Asha", "Habari?")
    mary.click("Send")
    expect mary.value("Write to Asha") == ""
    expect becomes_true(3s, () => asha.texts(css(".bubble p")) == ["Mary · mentor", "Habari?"])

    asha.type("Write to Mary", " ")
    asha.click("Send")
    expect asha.is_visible("Write a message of up to 2,000 characters.")
  })
}

test "the meter counts the mentor's messages alone, and says when the week is up" with test_tabs {
  play(() => {
    trio = paired()
    say(trio.mentor, trio, "Monday")
    wait(24h)
    say_many(trio.student, trio, 3)
    say(trio.mentor, trio, "Tuesday")
    wait(144h - 2m)  // The page is opened afterward, since a long wait can break its live stream.
    mary = open_conversation(trio.mentor, trio)
    expect mary.count(css(".pace .filled")) == 2
    expect mary.texts(css(".pace"))[0]
      .starts_with("Your unreviewed messages 2 of 6 Pauses Mar 8, 2027, 9:00")
    expect mary.texts(css(".day")) == ["Monday, March 1, 2027", "Tuesday, March 2, 2027"]

    expect mary.is_enabled("Send")
    wait(2m)
    expect becomes_true(5s, () => mary.is_disabled("Send"))
    expect mary.has_text(css(".pause"), "One of your messages has waited a week")
  })
}

test "a mentor whose screen is behind is told why, and keeps what they typed" with test_tabs {
  play(() => {
    trio = paired()
    say_many(trio.mentor, trio, 5)
    laptop = open_conversation(trio.mentor, trio)
    laptop.type("Write to Asha", "From my laptop")
    laptop.set_network(:late_request(1s))
    laptop.click("Send")
    say(trio.mentor, trio, "From my phone")
    expect becomes_true(5s, () => laptop.screen().contains("Not sent: six of your messages"))
    expect laptop.value("Write to Asha") == "From my laptop" and laptop.is_disabled("Send")

    asha = open_conversation(trio.student, trio)
    expect asha.is_enabled("Send") and asha.has_text(css(".pause"), "you can still write")
  })
}

test "the sixth message is sent once and isn't refused, whatever the network does" with test_tabs {
  play(() => {
    trio = paired()
    say_many(trio.mentor, trio, 5)
    mary = open_conversation(trio.mentor, trio)
    mary.type("Write to Asha", "The sixth")
    mary.set_network(each(:lost_request(1), :lost_reply(1), :repeat(5s)))
    mary.click("Send")
    wait(45s)
    expect transcript(trio.student, trio).entries.size == 6
    expect mary.value("Write to Asha") == "" and not mary.screen().contains("Not sent")
  })
}
