// When a chaperone was last active, as the header shows it to the student and the mentor.
import test_tabs { BrowserTab, css }
import server/scenarios { becomes_true, kill, start, wait }
import ./conversations
import ./helpers {
  Someone, Trio, add_to, catch_up, close_on, end_pairing, hand_over, invited, on_screen,
  open_conversation, pair_up, paired, play, put_on_hold, raise_on, say, say_many, signed_in,
  transcript, whisper,
}
import ./pairs
import ./people
import ./private_messages
import ./reviews

with scenarios, test_tabs

// Mary mentors Asha, and Ann mentors Zawadi. Grace chaperones both.
fn graces_pairs() -> (Trio, Trio) {
  asha = paired()
  (asha, pair_up(invited("Zawadi", :student), invited("Ann", :mentor), asha.chaperone))
}

fn shown(tab: BrowserTab) -> Text { tab.texts(css(".room > header .active")).join(" ") }

// The tab is closed again, since a long wait can break an open page's live stream.
fn seen_by(who: Someone, trio: Trio) -> Text {
  tab = open_conversation(who, trio)
  words = shown(tab)
  tab.close()
  words
}

fn expect_both_see(trio: Trio, words: Str) {
  expect seen_by(trio.student, trio) == words
  expect seen_by(trio.mentor, trio) == words
}

test "a chaperone who has only signed in and looked isn't active yet" {
  play(() => {
    trio = paired()
    say(trio.mentor, trio, "Habari?")
    grace = signed_in("grace").open_tab("/conversations/{trio.id}")
    expect grace.is_visible("Habari?")
    trio.chaperone.client.send(Server.conversations.mark_read(trio.id, 1))
    expect_both_see(trio, "Not active yet")
  })
}

test "a review counts in all of her conversations, and what others write doesn't" {
  play(() => {
    (asha, zawadi) = graces_pairs()
    say(asha.mentor, asha, "Habari?")
    wait(1h)
    catch_up(asha)
    wait(1h)
    for writer in [asha.mentor, asha.student] { say(writer, asha, "Hello") }
    wait(1h)
    for trio in [asha, zawadi] { expect_both_see(trio, "Active 2 hours ago") }

    grace = open_conversation(asha.chaperone, asha)
    expect grace.texts(css(".room > header hgroup"))
      == ["Asha and Mary They see how far you've got"]
  })
}

test "an open page follows her work elsewhere, which reviews nothing here and ends no pause" {
  play(() => {
    (asha, zawadi) = graces_pairs()
    say(asha.chaperone, asha, "Karibuni")
    wait(72h)
    say_many(asha.mentor, asha, 6)
    tabs = [asha.mentor, asha.student].map(who => open_conversation(who, asha))
    for tab in tabs { expect shown(tab) == "Active 3 days ago" }
    say(zawadi.chaperone, zawadi, "Karibu")
    for tab in tabs { expect becomes_true(3s, () => shown(tab) == "Active now") }

    seen = transcript(asha.mentor, asha)
    expect seen.chaperone_active_at == transcript(zawadi.student, zawadi).entries[0].sent_at
    expect seen.progress.unreviewed == 6 and tabs[0].is_disabled("Send")
    expect say(asha.mentor, asha, "7") fails e and e.message.contains("six of your messages")

    wait(150s)
    expect shown(tabs[0]) == "Active 2 minutes ago"
  })
}

test "a review that marks nothing new doesn't count, and nor does anything that's refused" {
  play(() => {
    trio = paired()
    grace = trio.chaperone.client
    say_many(trio.mentor, trio, 3)
    receipts = on_screen(trio)
    grace.send(Server.reviews.mark(trio.id, [receipts[0]]))
    monday = transcript(trio.mentor, trio).progress.last_review?.at

    wait(24h)
    grace.send(Server.reviews.mark(trio.id, [receipts[0]]))
    grace.send(Server.reviews.mark(trio.id, []))
    expect grace.send(Server.reviews.mark(trio.id, [receipts[2]])) fails e and e.kind is :invalid
    too_long = `{"id":"` + trio.id + `","text":"` + "a".repeat(2_001) + `"}`
    expect grace.post("/_calls/conversations/send", too_long).contains("up to 2,000 characters")
    expect transcript(trio.mentor, trio).chaperone_active_at == monday
    expect_both_see(trio, "Active 1 day ago")
  })
}

test "a handover shows the new chaperone's time, even from a conversation that she has lost" {
  play(() => {
    (asha, zawadi) = graces_pairs()
    neema = pair_up(invited("Neema", :student), asha.mentor, invited("Halima", :chaperone))
    say(neema.chaperone, neema, "On Monday")
    wait(24h)
    say(asha.chaperone, asha, "On Tuesday")
    wait(24h)
    mary = open_conversation(asha.mentor, asha)
    expect shown(mary) == "Active 1 day ago"

    joyce = invited("Joyce", :coordinator)
    hand_over(neema, asha.chaperone.id, by: joyce)
    hand_over(asha, neema.chaperone.id, by: joyce)
    expect becomes_true(3s, () => mary.is_visible("Chaperone: Halima"))
    expect shown(mary) == "Active 2 days ago" and seen_by(asha.student, asha) == "Active 2 days ago"
    for trio in [neema, zawadi] { expect_both_see(trio, "Active 1 day ago") }
  })
}

test "a coordinator's work on people and pairs doesn't count, and an ending leaves her time" {
  play(() => {
    joyce = invited("Joyce", :coordinator)
    neema = pair_up(invited("Neema", :student), invited("Mary", :mentor), joyce)
    say(neema.mentor, neema, "Habari?")
    catch_up(neema)
    wait(24h)

    asha = invited("Asha", :student)
    joyce.client.send(Server.people.invite("Zawadi", "zawadi@example.com", :student))
    _ = joyce.client.send(Server.pairs.add(asha.id, neema.mentor.id, joyce.id))
    end_pairing(neema, by: joyce)
    tab = open_conversation(neema.student, neema)
    expect tab.is_visible("The fund has ended this pairing.") and shown(tab) == "Active 1 day ago"
  })
}

test "the later of her message and her review counts, also after a restart" {
  set_time_limit(2m)
  reviews_last = each(true, false)
  play(() => {
    (asha, zawadi) = graces_pairs()
    say(zawadi.student, zawadi, "Habari?")
    for is_review in [not reviews_last, reviews_last] {
      wait(1h)
      if is_review { catch_up(zawadi) } else { say(asha.chaperone, asha, "Karibuni") }
    }

    wait(3h)
    expect_both_see(asha, "Active 3 hours ago")
    kill()
    start([])
    expect_both_see(asha, "Active 3 hours ago")
  })
}

test "her private message counts for nobody, so a student and her mentor see the same time" {
  play(() => {
    (asha, zawadi) = graces_pairs()
    grace = asha.chaperone
    whisper(asha.student, grace, "She asked for my number")
    expect_both_see(asha, "Not active yet")
    whisper(grace, asha.student, "Asante")
    wait(1h)
    expect_both_see(asha, "Not active yet")
    say(zawadi.mentor, zawadi, "Habari?")
    catch_up(zawadi)
    wait(90m)
    whisper(grace, asha.student, "How are you?")
    wait(30m)

    whisper(asha.student, grace, "Are you there?")
    grace.client.send(Server.private_messages.mark_read(asha.student.id, 4))
    hers = open_conversation(asha.student, asha)
    others = [(asha.mentor, asha), (zawadi.student, zawadi), (zawadi.mentor, zawadi)].map(
      ((who, trio)) => open_conversation(who, trio)
    )
    wait(3s)
    received = others.map(tab => tab.received_text())
    for tab in others + [hers] { expect shown(tab) == "Active 2 hours ago" }

    whisper(grace, asha.student, "I am")
    wait(3s)
    for tab in others + [hers] { expect shown(tab) == "Active 2 hours ago" }
    expect others.map(tab => tab.received_text()) == received
  })
}

test "a private message from her old chaperone doesn't count for her new one" {
  play(() => {
    (trio, halima) = (paired(), invited("Halima", :chaperone))
    whisper(trio.chaperone, trio.student, "Karibu")
    hand_over(trio, halima.id)
    expect_both_see(trio, "Not active yet")
  })
}

test "nothing that she does about a concern counts, with a hold or without" {
  play(() => {
    joyce = invited("Joyce", :coordinator)
    trio = pair_up(invited("Asha", :student), invited("Mary", :mentor), joyce)
    say(joyce, trio, "Karibuni")
    wait(2h)
    _ = raise_on(trio, attached: [1])
    add_to(trio, "And more")
    expect_both_see(trio, "Active 2 hours ago")
    put_on_hold(trio)
    close_on(joyce, trio)
    expect_both_see(trio, "Active 2 hours ago")
  })
}
