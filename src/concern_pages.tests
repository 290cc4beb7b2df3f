// Concerns, through the page.
import test_tabs { BrowserTab, css }
import server/scenarios { becomes_true, wait }
import ./account
import ./helpers {
  Fund, Someone, Trio, add_to, close_on, concern_of, fund, has_stored, invited, invited_at,
  open_conversation, pair_up, play, put_on_hold, raise_on, say, say_many, transcript, whisper,
}

with scenarios, test_tabs

fn open_concern(who: Someone, trio: Trio) -> BrowserTab {
  who.client.open_tab("/concerns/{trio.id}/1")
}

// ## The coordinator's screens

test "a coordinator sees a concern's people, notes, hold and attached messages, and no other" {
  play(() => {
    Fund { asha, mary, joyce, .. } = fund()
    office = joyce.client.open_tab("/concerns")
    expect office.is_visible("No concern has been raised.")
    expect office.texts(css("nav a[href='/concerns']")) == ["Concerns"]
    for text in ["Shikamoo", "How is school?", "Send me your WhatsApp number"] {
      say(mary, asha, text)
    }

    wait(1m)
    _ = raise_on(asha, attached: [3], with_hold: true)
    expect becomes_true(
      3s,
      () => office.texts(css("nav a[href='/concerns']")) == ["Concerns 1 open"],
    )

    wait(1s)
    office.click(css("a.row-link"))
    expect office.texts(css(".seats div")) == ["Student Asha", "Mentor Mary", "Chaperone Grace"]
    expect office.texts(css(".byline, .text")) == [
      "Grace turned on the hold · Mar 1, 2027, 9:01 AM",
      "Grace · Mar 1, 2027, 9:01 AM",
      "Please look",
      "Mary (mentor) · Mar 1, 2027, 9:00 AM",
      "Send me your WhatsApp number",
    ]
    for other in ["Shikamoo", "How is school?"] {
      expect not office.received_text().contains(other)
    }
  })
}

test "the list of concerns keeps its order, and is searched by the mentor alone" {
  play(() => {
    Fund { asha, neema, grace, joyce, .. } = fund()
    rose = pair_up(invited("Rosemary", :student), invited("Ann", :mentor), grace)
    for trio in [asha, rose, neema] {
      _ = raise_on(trio, with_hold: trio.id == neema.id)
      wait(1h)
    }

    close_on(joyce, asha)
    office = joyce.client.open_tab("/concerns")
    rows: List<Text> = [
      "Mary Neema Halima Open, with a hold Mar 1, 2027, 11:00 AM",
      "Ann Rosemary Grace Open Mar 1, 2027, 10:00 AM",
      "Mary Asha Grace Closed Mar 1, 2027, 9:00 AM Mar 1, 2027, 12:00 PM",
    ]
    expect office.texts(css("tbody tr")) == rows
    expect office.texts(css("nav a[href='/concerns']")) == ["Concerns 2 open"]
    office.type("Search by mentor", "mary")
    expect becomes_true(2s, () => office.texts(css("tbody tr")) == [rows[0], rows[2]])
  })
}

test "a concern shows a namesake's address to a coordinator, and none to its chaperone" {
  play(() => {
    Fund { mary, halima, joyce, .. } = fund()
    namesakes =
      ["n1", "n2"].map(login => pair_up(invited_at(login, "Neema John", :student), mary, halima))
    say(namesakes[1].student, namesakes[1], "Habari?")
    _ = raise_on(namesakes[1], attached: [1])
    office = joyce.client.open_tab("/concerns")
    expect office.texts(css("tbody tr"))[0].starts_with("Mary Neema John (n2@example.com) Halima")
    office.click(css("a.row-link"))
    expect office.texts(css(".seats dd")) == ["Neema John (n2@example.com)", "Mary", "Halima"]
    expect office.texts(css("blockquote b")) == ["Neema John (n2@example.com)"]

    tab = open_concern(halima, namesakes[1])
    expect tab.texts(css(".seats dd")) == ["Neema John", "Mary", "Halima"]
    expect not (tab.screen() + tab.received_text()).contains("@example.com")
  })
}

test "attached messages that couldn't be loaded say so, and can be tried again" {
  play(() => {
    Fund { asha, mary, joyce, .. } = fund()
    say_many(mary, asha, 1)
    _ = raise_on(asha)
    office = open_concern(joyce, asha)
    office.set_network(:lost_request(99), only: "attached")
    add_to(asha, "This one", attached: [1])
    expect becomes_true(40s, () => office.is_visible("Try again"))
    office.set_network(:ok)
    wait(1s)
    office.click("Try again")
    expect office.texts(css("blockquote .text")) == ["1"]
  })
}

// ## The chaperone's forms

fn tick(tab: BrowserTab, number: Int) { tab.click(css(".picker input[value='{number}']")) }

test "a chaperone raises a concern from her conversation, with a message and a hold" {
  play(() => {
    Fund { asha, mary, grace, joyce, .. } = fund()
    say_many(mary, asha, 3)
    whisper(asha.student, grace, "A secret")
    for other in [mary, asha.student] {
      expect not open_conversation(other, asha).screen().lower_ascii().contains("concern")
    }

    tab = open_conversation(grace, asha)
    tab.click("Raise a concern")
    for words in [
      "coordinators will read your note",
      "Mary will notice a hold",
      "talk with her before",
    ] {
      expect tab.screen().contains(words)
    }

    expect tab.texts(css(".picker .text")) == ["1", "2", "3"]
    tab.type("Your note", " ")
    tab.click("Raise the concern")
    expect tab.is_visible("Write a note of up to 2,000 characters.")

    tab.type("Your note", "She asked for Asha's number")
    tick(tab, 3)
    with_hold = each(true, false)
    if with_hold { tab.click("Put Mary on hold") }
    wait(1s)
    tab.click("Raise the concern")
    expect tab.texts(css(".notes .text")) == ["She asked for Asha's number", "3"]
    expect tab.screen().split_text("asked for Asha's number").list().size == 2
    expect (concern_of(joyce, asha).summary.hold is not none) == with_hold
    expect transcript(grace, asha).progress.unreviewed == 3
  })
}

test "she adds a note with up to twenty messages from any page, and turns on the hold" {
  play(() => {
    Fund { asha, grace, .. } = fund()
    say_many(asha.student, asha, 60)
    _ = raise_on(asha)
    tab = open_conversation(grace, asha)
    tab.click("Open concern")
    for number in 1..=19 { tick(tab, number) }
    tab.click("Later messages")
    tick(tab, 60)
    expect tab.is_visible("Attach messages (20 of 20)")
    expect tab.is_disabled(css(".picker input[value='59']"))
    tick(tab, 1)
    tab.type("Your note", "There's more")
    tab.click("Add the note")
    expect tab.texts(css("blockquote .text")) == List.filled_by(18, i => "{i + 2}") + [Text("60")]
    expect tab.value("Your note") == "" and tab.is_visible("Attach messages (0 of 20)")
    expect tab.screen().split_text("There's more").list().size == 2

    tab.click("Put Mary on hold…")
    tab.click("Turn on the hold")
    expect tab.has_text(css(".alert.danger"), "Grace turned on the hold")
    expect not tab.is_visible("Put Mary on hold…")
  })
}

test "she reads the outcome, can't add to that concern, and can raise a new one" {
  play(() => {
    Fund { asha, grace, joyce, .. } = fund()
    _ = raise_on(asha)
    close_on(joyce, asha)
    tab = open_conversation(grace, asha)
    tab.click("Concerns")
    expect tab.texts(css(".list .badge")) == ["Closed"] and tab.is_visible("Raise the concern")
    tab.click(css(".list a"))
    expect tab.texts(css(".outcome p"))
      == ["Joyce closed this concern · Mar 1, 2027, 9:00 AM", "Dealt with"]
    expect tab.count(css("main form, main button")) == 0
  })
}

test "an unsent note is never stored on the device, even once its form has gone" {
  play(() => {
    Fund { asha, grace, joyce, .. } = fund()
    is_first = each(true, false)
    if not is_first { _ = raise_on(asha) }
    tab = open_conversation(grace, asha)
    tab.click(if is_first { "Raise a concern" } else { "Open concern" })
    tab.type("Your note", "What she told me")
    tab.hide()
    expect not has_stored(tab, "told me")

    if is_first { _ = raise_on(asha) } else { close_on(joyce, asha) }
    tab.show()
    expect becomes_true(3s, () => tab.count(css("textarea")) == 0)
    tab.hide()
    expect not has_stored(tab, "told me")
    tab.show()
    tab.reload()
    expect not tab.screen().contains("told me") and not has_stored(tab, "told me")
  })
}

// ## Closing

fn closing_dialog(coordinator: Someone, trio: Trio, outcome: Str) -> BrowserTab {
  tab = open_concern(coordinator, trio)
  tab.click("Close this concern…")
  tab.type("Outcome", outcome)
  tab
}

fn is_on_hold(mentor: Someone) -> Bool { mentor.client.send(Server.account.me()).is_on_hold }

test "the dialog says whether closing ends the hold, and is right" {
  play(() => {
    Fund { asha, neema, mary, grace, joyce, .. } = fund()
    zawadi = pair_up(invited("Zawadi", :student), mary, grace)
    for trio in [asha, neema, zawadi] { _ = raise_on(trio, with_hold: trio.id != zawadi.id) }
    for (trio, words, stays) in [
      (asha, "Mary stays on hold", true),
      (neema, "Closing this will end Mary's hold", false),
      (zawadi, "Mary isn't on hold", false),
    ] {
      tab = closing_dialog(joyce, trio, "I've spoken to her")
      expect tab.has_text(css("dialog .alert"), words)
      tab.click("Close the concern")
      expect tab.texts(css(".outcome .text")) == ["I've spoken to her"]
      expect tab.count(css("dialog[open]")) == 0 and is_on_hold(mary) == stays
      tab.close()
    }
  })
}

test "a hold that overtakes a closing refuses it, and of two closings at once just one is saved" {
  play(() => {
    Fund { asha, mary, joyce, upendo, .. } = fund()
    _ = raise_on(asha)
    first = closing_dialog(joyce, asha, "Joyce's outcome")
    second = open_concern(upendo, asha)
    first.set_network(:late_request(1s))
    first.click("Close the concern")
    put_on_hold(asha)
    expect becomes_true(5s, () => first.screen().contains("has just turned on the hold"))
    expect first.value("Outcome") == "Joyce's outcome" and is_on_hold(mary)
    expect first.has_text(css("dialog .alert"), "will end Mary's hold")

    wait(1s)
    second.click("Close this concern…")
    second.type("Outcome", "Upendo's outcome")
    (sooner, later, winner, loser) =
      each((first, second, "Joyce", "Upendo"), (second, first, "Upendo", "Joyce"))
    later.set_network(:late_request(1s))
    later.click("Close the concern")
    sooner.click("Close the concern")
    expect becomes_true(5s, () => later.screen().contains("Your outcome wasn't saved"))
    expect later.is_visible("{winner} has already closed this concern.")
    expect later.value("Outcome") == "{loser}'s outcome" and later.is_disabled("Close the concern")
    expect concern_of(joyce, asha).outcome?.text == "{winner}'s outcome" and not is_on_hold(mary)
  })
}

test "a note that arrives behind the dialog is shown in it, and stops her first press" {
  play(() => {
    Fund { asha, joyce, .. } = fund()
    _ = raise_on(asha)
    tab = closing_dialog(joyce, asha, "Nothing in it")
    add_to(asha, "There's more")
    expect becomes_true(3s, () => tab.texts(css("dialog .text")) == ["There's more"])
    wait(1s)
    tab.click("Close the concern")
    expect concern_of(joyce, asha).outcome is none and not has_stored(tab, "Nothing in it")
    wait(1s)
    tab.click("Close the concern")
    expect concern_of(joyce, asha).outcome?.text == "Nothing in it"
  })
}
