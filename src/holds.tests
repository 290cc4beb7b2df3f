// What a hold does to a mentor and their students.
import tasks
import test_tabs { css }
import server/scenarios { becomes_true, kill, start, wait }
import ./conversations
import ./helpers {
  Fund, Someone, Trio, add_to, catch_up, close_on, concern_of, end_pairing, fund, hand_over,
  invited, open_conversation, pair_up, play, put_on_hold, raise_on, say, say_many, signed_in,
  transcript, whisper,
}
import ./inbox
import ./people

with scenarios

const on_hold = "The fund has put your conversations on hold"

fn expect_shut_out(mentor: Someone, trio: Trio) {
  expect transcript(mentor, trio) fails e and e.message == on_hold
  expect say(mentor, trio, "Hello?") fails e and e.message == on_hold
  expect mentor.client.send(Server.conversations.mark_read(trio.id, 1)) fails e
    and e.message == on_hold
  expect mentor.client.send(Server.inbox.list()).is_empty()
}

test "a hold outlasts a review, a handover, an ending, disabling the mentor and a restart" {
  play(() => {
    Fund { asha, neema, mary, grace, halima, joyce, .. } = fund()
    say_many(mary, asha, 3)
    _ = raise_on(asha, attached: [3], with_hold: true)
    for trio in [asha, neema] { expect_shut_out(mary, trio) }
    say(asha.student, asha, "0712 345 678")
    whisper(asha.student, grace, "She asked for my number")

    catch_up(asha)
    hand_over(asha, halima.id, by: joyce)
    end_pairing(asha, by: joyce)
    for is_disabled in [true, false] {
      joyce.client.send(Server.people.set_disabled(mary.id, is_disabled))
    }

    kill()
    start([])
    for trio in [asha, neema] {
      expect_shut_out(Someone { ..mary, client: signed_in("mary") }, trio)
    }

    zawadi = invited("Zawadi", :student)
    expect pair_up(zawadi, mary, grace) fails e
      and e.message == "Mary is on hold, so can't be paired."
    expect transcript(neema.student, neema).is_on_hold
      and not transcript(asha.student, asha).is_on_hold

    add_to(Trio { ..asha, chaperone: halima }, "I've taken this on")
    expect concern_of(halima, asha).notes.size == 2
    expect concern_of(grace, asha) fails e and e.kind is :not_found
    expect add_to(asha, "More") fails e and e.kind is :not_found

    close_on(joyce, asha)
    _ = pair_up(zawadi, mary, grace)
  })
}

test "when the last hold goes, the mentor has what was written meanwhile, under the two limits" {
  play(() => {
    Fund { asha, neema, mary, joyce, .. } = fund()
    say(mary, asha, "Six days ago")
    wait(24h * 6)
    say_many(mary, neema, 2)
    for trio in [asha, neema] { _ = raise_on(trio, with_hold: true) }
    say(neema.student, neema, "Habari?")
    wait(48h)
    close_on(joyce, asha)
    for trio in [asha, neema] { expect_shut_out(mary, trio) }

    close_on(joyce, neema)
    expect transcript(mary, asha).entries.map(it => it.text) == ["Six days ago"]
    expect transcript(mary, neema).entries.map(it => it.text) == ["1", "2", "Habari?"]
    expect say(mary, asha, "Hello?") fails e and e.message.contains("has waited a week")
    say_many(mary, neema, 4)
    expect say(mary, neema, "A fifth") fails e and e.message.contains("six of your messages")
  })
}

test "of twenty messages that are sent as a hold is turned on, none is saved after it" {
  set_time_limit(2m)
  play(() => {
    Fund { asha, mary, grace, .. } = fund()
    _ = raise_on(asha)
    simulate(only: [], () => {
      // Each message gives 1 if it was saved, and Grace gives how many there were once she'd held.
      counts = tasks.map_index(21, i => {
        if i == 4 {
          put_on_hold(asha)
          return transcript(grace, asha).entries.size
        }

        reply = mary.client.post_call(Server.conversations.send(asha.id, "At once {i}"))
        expect reply.status() == 200 or reply.contains(on_hold) or reply.contains("six of your")
        if reply.status() == 200 { 1 } else { 0 }
      })

      held_at = concern_of(grace, asha).summary.hold?.at else panic("it's on")
      saved = transcript(grace, asha).entries
      expect saved.size == counts[4] and saved.size == counts.sum() - counts[4]
      expect saved.all(message => message.sent_at <= held_at)
    })
  })
}

// ## Through the page

test "the mentor's open page changes to the notice, is sent nothing more, and comes back"
    with test_tabs {
  play(() => {
    Fund { asha, neema, mary, grace, joyce, .. } = fund()
    say_many(mary, asha, 3)
    tab = mary.client.open_tab(each("/", "/conversations/{asha.id}", "/conversations/{neema.id}"))
    _ = raise_on(asha, attached: [3], with_hold: true)
    expect becomes_true(3s, () => tab.texts(css("main")) == [on_hold])
    expect tab.title() == "Sambamba" and tab.is_visible("Your account")

    wait(3s)
    (screen, received) = (tab.screen(), tab.received_text())
    say(asha.student, asha, "0712 345 678")
    whisper(asha.student, grace, "She asked for my number")
    add_to(asha, "She has answered", attached: [4])
    wait(5s)
    expect tab.screen() == screen and tab.received_text() == received
    tab.reload()
    expect tab.screen() == screen

    close_on(joyce, asha)
    expect becomes_true(3s, () => tab.texts(css(".conversations b")).sorted() == ["Asha", "Neema"])
    expect tab.screen().contains("0712 345 678")
  })
}

test "each of the mentor's students sees the same notice, paused or not, and can write"
    with test_tabs {
  play(() => {
    Fund { asha, neema, mary, halima, joyce, .. } = fund()
    say_many(mary, asha, 6)
    tabs = [asha, neema].map(trio => open_conversation(trio.student, trio))
    _ = raise_on(asha, with_hold: true)
    wait(3s)
    for tab in tabs {
      expect tab.texts(css(".alert")) == [
        "Mary can't read or write for now. You've done nothing wrong. You can still write, and Mary may read it later.",
      ]
      tab.type("Write to Mary", "Habari?")
      tab.click("Send")
      expect tab.texts(css(".text")).last() == "Habari?"
    }

    expect open_conversation(halima, neema).has_text(css(".alert"), "Mary is on hold")
    close_on(joyce, asha)
    wait(3s)
    expect tabs[0].has_text(css(".alert"), "when your chaperone catches up")
    expect tabs[1].count(css(".alert, .announcement")) == 0
  })
}
