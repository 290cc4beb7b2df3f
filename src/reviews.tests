import tasks
import test_tabs { BrowserTab, css }
import server/scenarios { becomes_true, wait }
import ./conversations
import ./helpers {
  Trio, also_paired, catch_up, invited, on_screen, open_conversation, paired, play, review, say,
  say_many, transcript,
}

with scenarios

fn review_page(trio: Trio) { review(trio, on_screen(trio)) }

fn waiting(trio: Trio) -> Int { transcript(trio.mentor, trio).standing.waiting }

test "reviewing two of six messages makes room for just two more" {
  play(() => {
    trio = paired()
    say_many(trio.mentor, trio, 6)
    review(trio, on_screen(trio)[..2])
    say_many(trio.mentor, trio, 2)
    expect say(trio.mentor, trio, "One too many") fails _
  })
}

test "a mentor stays stopped until every week-old message has been reviewed" {
  play(() => {
    trio = paired()
    say_many(trio.mentor, trio, 2)
    wait(100h)
    say(trio.mentor, trio, "A newer one")
    wait(68h)
    review(trio, on_screen(trio)[..1])
    expect say(trio.mentor, trio, "Hello?") fails _
    review(trio, on_screen(trio)[..1])
    say(trio.mentor, trio, "Hello again")
  })
}

test "a review doesn't cover what came after her screen was drawn, even if it's sent twice" {
  play(() => {
    trio = paired()
    say_many(trio.mentor, trio, 2)
    seen = on_screen(trio)
    say(trio.mentor, trio, "Slipped in")
    say(trio.student, trio, "And this")
    review(trio, seen)
    review(trio, seen)
    shown = transcript(trio.student, trio).progress
    expect waiting(trio) == 1 and shown.unreviewed == 2 and shown.first_unreviewed == 3
    expect shown.last_review?.chaperone == "Grace"
  })
}

test "a review can't skip a message, or name one that she wasn't sent" {
  play(() => {
    trio = paired()
    other = also_paired(trio, "Neema")
    say_many(trio.mentor, trio, 3)
    say_many(trio.mentor, other, 3)
    seen = on_screen(trio)
    expect review(trio, [seen[0], seen[2]]) fails e and e.message.contains("earlier messages")
    review(trio, ["1", "2", ""])
    review(trio, on_screen(other))
    expect waiting(trio) == 3 and waiting(other) == 3
  })
}

test "a chaperone who is over a page behind starts where she left off" {
  play(() => {
    trio = paired()
    say(trio.mentor, trio, "Buried")
    say_many(trio.student, trio, 59)
    expect transcript(trio.chaperone, trio).entries[0].text == "Buried"
    expect review(trio, on_screen(trio, start: 11)) fails _
    review_page(trio)
    expect transcript(trio.chaperone, trio).progress.unreviewed == 10
    review_page(trio)
    expect transcript(trio.chaperone, trio).progress.first_unreviewed is none
  })
}

// If a message left the top of her page, the rest would move up, and some could pass her unseen.
test "what arrives is only ever added below what a chaperone has on her page" {
  set_time_limit(5m)
  (reviewed, unreviewed, arriving) = (each(0, 3, 49, 75), each(0, 1, 30, 60), each(0, 50))
  play(() => {
    trio = paired()
    say_many(trio.student, trio, reviewed)
    catch_up(trio)
    say_many(trio.student, trio, unreviewed)
    before = transcript(trio.chaperone, trio).entries

    say(trio.mentor, trio, "Habari?")
    say_many(trio.student, trio, arriving)
    after = transcript(trio.chaperone, trio).entries
    expect after[..before.size] == before
    expect after.any(entry => entry.number == reviewed + 1 and entry.receipt is not none)
  })
}

test "only the chaperone is sent receipts, and nobody else can use one" {
  play(() => {
    trio = paired()
    say(trio.mentor, trio, "Habari?")
    marking = Server.reviews.mark(trio.id, on_screen(trio))
    for other in [trio.mentor, trio.student] {
      expect transcript(other, trio).entries.all(entry => entry.receipt is none)
      expect other.client.send(marking) fails e and e.kind is :forbidden
    }

    expect invited("Halima", :chaperone).client.send(marking) fails e and e.kind is :not_found
  })
}

test "a review that races with a burst of messages covers none of them" {
  play(() => {
    trio = paired()
    say_many(trio.mentor, trio, 4)
    marking = Server.reviews.mark(trio.id, on_screen(trio))
    simulate(only: [], () => {
      replies = tasks.map_index(9, i => {
        if i == 4 { return trio.chaperone.client.post_call(marking) }
        trio.mentor.client.post_call(Server.conversations.send(trio.id, "At once {i}"))
      })

      sent = replies.count(reply => reply.status() == 200) - 1
      expect replies[4].status() == 200 and 2 <= sent <= 6 and waiting(trio) == sent
    })
  })
}

// ## Through the page

// The messages' texts, with the chaperone's line where it's drawn.
fn log_of(tab: BrowserTab) -> List<Text> { tab.texts(css(".text, .place span")) }

test "a chaperone marks how far she has got, and the mentor sees it and can go on" with test_tabs {
  play(() => {
    trio = paired()
    say_many(trio.mentor, trio, 6)
    (grace, mary) = (open_conversation(trio.chaperone, trio), open_conversation(trio.mentor, trio))
    expect log_of(mary)[0] == "Grace will review from here" and mary.is_disabled("Send")
    expect mary.count(css("button.review")) == 0

    grace.click("Mark 4 reviewed, up to here")
    expect becomes_true(3s, () => mary.is_enabled("Send"))
    expect log_of(mary) == ["1", "2", "3", "4", "Grace has reviewed up to here", "5", "6"]
    expect mary.texts(css(".pace .meter")) == ["2 of 6"]

    wait(1s)
    grace.click("Mark 2 reviewed, up to here")
    expect log_of(grace).last() == "Grace has reviewed up to here"
    expect grace.count(css("button.review")) == 0
  })
}

test "a message that overtakes her press stays unreviewed" with test_tabs {
  play(() => {
    trio = paired()
    say_many(trio.mentor, trio, 2)
    grace = open_conversation(trio.chaperone, trio)
    grace.set_network(each(:late_request(1s), :lost_reply(1), :repeat(5s)))
    grace.click("Mark 2 reviewed, up to here")
    say(trio.mentor, trio, "Slipped in")
    wait(10s)
    expect log_of(grace) == ["1", "2", "Grace has reviewed up to here", "Slipped in"]
  })
}

test "a page that begins past her place offers no review" with test_tabs {
  play(() => {
    trio = paired()
    say_many(trio.student, trio, 52)
    grace = open_conversation(trio.chaperone, trio)
    expect grace.count(css("button.review")) == 50
    grace.click("Later messages")
    expect log_of(grace) == ["51", "52"] and grace.count(css("button.review")) == 0
    grace.click("Go to where you left off, to carry on reviewing")
    expect is_partly_in_view(grace, css(".text", text: "1"))
  })
}

test "her browser is sent the receipts of the page that it shows, and no others" with test_tabs {
  play(() => {
    trio = paired()
    say_many(trio.student, trio, 52)
    grace = trio.chaperone.client.open_tab("/")
    say(trio.mentor, trio, "The newest")
    expect becomes_true(3s, () => grace.is_visible("53 to read"))
    (first_page, second_page) = (on_screen(trio), on_screen(trio, start: 51))
    expect first_page.size == 50 and second_page.size == 3
    expect not (first_page + second_page).any(receipt => grace.received_text().contains(receipt))

    grace.click("Read Asha and Mary")
    received = grace.received_text()
    expect first_page.all(receipt => received.contains(receipt))
    expect not second_page.any(receipt => received.contains(receipt))
  })
}

fn is_partly_in_view(tab: BrowserTab, target: Str) -> Bool {
  tab.bounding_box(target).overlaps(tab.bounding_box(css(".log")))
}

test "her log opens at her place, and stays there when more arrive" with test_tabs {
  play(() => {
    trio = paired()
    say_many(trio.student, trio, 40)
    review(trio, on_screen(trio)[..15])
    grace = open_conversation(trio.chaperone, trio)
    grace.resize(each(390, 1280), 700)
    grace.reload()
    say(trio.mentor, trio, "The newest")
    expect becomes_true(3s, () => log_of(grace).last() == "The newest")
    expect is_partly_in_view(grace, css(".text", text: "16"))
    expect not is_partly_in_view(grace, "Mark 26 reviewed, up to here")
    expect not grace.overflows_horizontally(css(".log"))
  })
}

// She has reviewed "1" to "60", and has the conversation open on her phone.
fn caught_up_on_phone(trio: Trio) -> BrowserTab {
  say_many(trio.student, trio, 60)
  catch_up(trio)
  grace = open_conversation(trio.chaperone, trio)
  grace.resize(390, 900)
  grace.reload()
  grace
}

test "her log doesn't jump past what arrived while her phone was locked" with test_tabs {
  play(() => {
    trio = paired()
    grace = caught_up_on_phone(trio)
    grace.scroll_by(css(".log"), 0.0, -1_500.0)
    grace.hide()
    say(trio.mentor, trio, "Send me a photo")
    say_many(trio.student, trio, 44)
    grace.show()
    expect becomes_true(3s, () => log_of(grace).has("Send me a photo"))
    wait(1s)
    expect not has_scrolled_past(grace, css(".text", text: "Send me a photo"))
  })
}

fn has_scrolled_past(tab: BrowserTab, target: Str) -> Bool {
  tab.bounding_box(target).y < tab.bounding_box(css(".log")).y
}
