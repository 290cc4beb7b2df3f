// What happens past a day's 2,000 messages, in a conversation and in private.
import calls { ExportCall }
import tasks
import test_tabs { BrowserTab, css }
import server/scenarios { move_clock, wait }
import ./conversations { MessageText }
import ./helpers {
  Trio, also_paired, catch_up, hand_over, has_stored, invited, pair_up, paired, play, say, say_many,
  thread_of, transcript, whisper,
}
import ./private_messages

with scenarios

type Kind = conversation | private

fn Kind.other(self) -> Kind {
  if self is :private { :conversation } else { :private }
}

// The call by which the student sends a message of this kind.
fn Kind.call(self, trio: Trio, text: MessageText) -> ExportCall<()> {
  match self {
    :conversation => Server.conversations.send(trio.id, text)
    :private => Server.private_messages.send(trio.chaperone.id, text)
  }
}

fn Kind.send(self, trio: Trio, text: MessageText) { trio.student.client.send(@call(trio, text)) }

// Returns a new conversation, whose student has just sent her 2,000th message of this kind.
fn Kind.used_up(self) -> Trio {
  trio = paired()
  for _ in 0..2_000 { @send(trio, "Flood") }
  trio
}

// What the chaperone has had of this kind since the flood.
fn Kind.received(self, trio: Trio) -> List<Text> {
  texts = match self {
    :conversation => transcript(trio.chaperone, trio, 2_000).entries.map(it => it.text)
    :private => thread_of(trio.chaperone, trio.student).entries.map(it => it.text)
  }

  texts.filter(text => text != "Flood")
}

fn fifty_at_once(kind: Kind, trio: Trio) -> Int {
  statuses =
    tasks.map_index(50, _ => trio.student.client.post_call(kind.call(trio, "Script")).status())
  expect statuses.all(status => status is 200 | 400)
  statuses.count(status => status == 200)
}

test "of fifty that are sent at once, none is saved within the minute, and one after it" {
  set_time_limit(3m)
  kind = each(Kind.conversation, :private)
  play(() => {
    trio = kind.used_up()
    other = also_paired(trio, "Neema")
    wait(1m)
    kind.send(trio, "Flood")
    wait(59s)
    expect fifty_at_once(kind, trio) == 0 and kind.received(trio).is_empty()
    kind.send(other, "Habari?")
    wait(1s)
    expect fifty_at_once(kind, trio) == 1 and kind.received(trio) == ["Script"]
    kind.send(other, "Habari?")
  })
}

// Scenes start at noon in Tanzania.
test "being slowed holds up neither the other kind nor anyone else, and ends at midnight" {
  set_time_limit(3m)
  kind = each(Kind.conversation, :private)
  play(() => {
    trio = kind.used_up()
    wait(11h + 50m)
    kind.send(trio, "Late")
    expect kind.send(trio, "Too soon") fails e and e.code == "wait-seconds-60"
    for _ in 0..2 {
      kind.other().send(trio, "Someone else has my password")
      whisper(trio.chaperone, trio.student, "Is that you?")
      for other in [trio.mentor, trio.chaperone] { say(other, trio, "Habari?") }
    }

    wait(10m)
    for _ in 0..2_000 { kind.send(trio, "A new day") }
    expect kind.send(trio, "Too soon") fails e and e.code == "wait-seconds-60"
  })
}

test "the minute is for all of her conversations or threads together" {
  set_time_limit(3m)
  kind = each(Kind.conversation, :private)
  play(() => {
    first = kind.used_up()
    second = pair_up(first.student, invited("Ann", :mentor), invited("Halima", :chaperone))
    wait(1m)
    kind.send(second, "Habari?")
    wait(20s)
    expect kind.send(first, "Too soon") fails e and e.code == "wait-seconds-40"
  })
}

test "a clock that has been set back doesn't make her wait longer" {
  set_time_limit(3m)
  kind = each(Kind.conversation, :private)
  play(() => {
    trio = kind.used_up()
    move_clock(-1h)
    kind.send(trio, "Please help me")
    expect kind.send(trio, "Too soon") fails e and e.code == "wait-seconds-60"
  })
}

// ## Through the page

const promise = "It will go within a minute if you keep this page open."

fn Kind.link(self) -> Text {
  css(if self is :private { ".threads a" } else { ".conversations a" })
}

fn draft(tab: BrowserTab) -> Text { tab.value(css("textarea")) }

// Returns the student's tab, once she has pressed Send.
fn ask_for_help(kind: Kind, trio: Trio) -> BrowserTab {
  tab = trio.student.client.open_tab("/")
  tab.click(kind.link())
  tab.type(css("textarea"), "Please help me")
  tab.click("Send")
  expect is_waiting(tab)
  tab
}

fn is_waiting(tab: BrowserTab) -> Bool {
  tab.screen().contains(promise)
    and draft(tab) == "Please help me"
    and tab.is_disabled("Send")
    and not tab.is_visible("Dismiss")
}

// Nothing is left that would have her send it again.
fn is_done(tab: BrowserTab) -> Bool {
  draft(tab) == ""
    and tab.is_enabled("Send")
    and not tab.screen().contains(promise)
    and not tab.is_visible("Dismiss")
    and tab.count(css(".field-error, .form-error")) == 0
}

test "her page sends a message by itself within a minute, once, and never stores it"
    with test_tabs {
  set_time_limit(3m)
  kind = each(Kind.conversation, :private)
  play(() => {
    trio = kind.used_up()
    wait(20s)
    asha = ask_for_help(kind, trio)
    kind.other().send(trio, "This isn't slowed")
    asha.hide()
    expect not has_stored(asha, "help me")

    asha.show()
    for pause in [41s, 3m] {
      wait(pause)
      expect kind.received(trio) == ["Please help me"]
      expect is_done(asha) and not has_stored(asha, "help me")
    }

    asha.reload()
    expect is_done(asha)
  })
}

test "a draft comes back after a reload, though the message before it had to wait" with test_tabs {
  set_time_limit(3m)
  play(() => {
    trio = Kind.conversation.used_up()
    asha = ask_for_help(:conversation, trio)
    wait(61s)
    asha.type(css("textarea"), "draft two")
    asha.reload()
    expect draft(asha) == "draft two" and not asha.is_visible("Dismiss")
    expect Kind.conversation.received(trio) == ["Please help me"]
  })
}

test "it goes to the right place if she looks at another screen meanwhile" with test_tabs {
  set_time_limit(3m)
  (kind, is_back_in_time) = (each(Kind.conversation, :private), each(true, false))
  play(() => {
    trio = kind.used_up()
    asha = ask_for_help(kind, trio)
    asha.click(kind.other().link())
    expect is_done(asha)
    if is_back_in_time {
      asha.back()
      expect is_waiting(asha)
    }

    wait(61s)
    expect kind.received(trio) == ["Please help me"] and kind.other().received(trio).is_empty()
    expect is_done(asha)
    asha.click(kind.link())
    expect is_done(asha) and not has_stored(asha, "help me")
  })
}

test "it waits again if a script takes its turn, and is saved once if a reply is lost"
    with test_tabs {
  set_time_limit(3m)
  play(() => {
    trio = Kind.private.used_up()
    asha = ask_for_help(:private, trio)
    asha.set_network(:late_request(1500ms))
    wait(60s + 500ms)
    Kind.private.send(trio, "Script")
    wait(10s)
    expect is_waiting(asha)
    asha.set_network(:lost_reply(1))
    wait(3m)
    expect Kind.private.received(trio) == ["Script", "Please help me"] and is_done(asha)
  })
}

test "if it can't go after all, she's told, and still has the text" with test_tabs {
  set_time_limit(3m)
  (kind, is_handed_over) =
    each((Kind.private, true), (Kind.private, false), (Kind.conversation, false))
  play(() => {
    trio = kind.used_up()
    asha = ask_for_help(kind, trio)
    if is_handed_over {
      hand_over(trio, invited("Halima", :chaperone).id)
    } else {
      asha.set_network(:offline)
    }

    wait(2m)
    expect draft(asha) == "Please help me" and not asha.screen().contains(promise)
    expect asha.is_visible("Dismiss") and not has_stored(asha, "help me")
    if is_handed_over {
      expect asha.screen().contains("Not sent: Grace is no longer your chaperone")
      return
    }

    asha.set_network(:ok)
    asha.click("Send")
    expect kind.received(trio) == ["Please help me"] and is_done(asha)
  })
}

test "a second message goes from a hidden tab, and a third leaves no trace if she signs out"
    with test_tabs {
  set_time_limit(3m)
  play(() => {
    trio = Kind.private.used_up()
    asha = ask_for_help(:private, trio)
    wait(61s)
    asha.type(css("textarea"), "Are you there?")
    asha.click("Send")
    asha.hide()
    wait(61s)
    asha.show()
    expect Kind.private.received(trio) == ["Please help me", "Are you there?"] and is_done(asha)

    asha.type(css("textarea"), "A secret")
    asha.click("Send")
    asha.click("Your account")
    asha.click("Sign out")
    for _ in 0..2 {
      expect not asha.screen().contains("secret") and not has_stored(asha, "secret")
      wait(2m)
    }

    expect asha.is_visible("Karibu")
  })
}

test "a chaperone's private message waits too, and holds up nothing else" with test_tabs {
  set_time_limit(3m)
  play(() => {
    trio = paired()
    (asha, grace) = (trio.student, trio.chaperone)
    for _ in 0..2_000 { whisper(grace, asha, "Flood") }
    say(grace, trio, "Karibuni")
    whisper(asha, grace, "Is that you?")

    tab = grace.client.open_tab("/private/{asha.id}")
    tab.type("Write privately to Asha", "One more")
    tab.click("Send")
    expect tab.screen().contains("so this one has to wait")
    expect Kind.private.received(trio) == ["Is that you?"]
    for pause in [1m, 3m] {
      wait(pause)
      expect Kind.private.received(trio) == ["Is that you?", "One more"] and is_done(tab)
    }
  })
}

test "a slowed mentor is still stopped at six" {
  set_time_limit(3m)
  play(() => {
    trio = paired()
    for _ in 0..399 {
      say_many(trio.mentor, trio, 5)
      catch_up(trio)
    }

    say_many(trio.mentor, trio, 5)
    expect say(trio.mentor, trio, "Too soon") fails e and e.code == "wait-seconds-60"
    wait(1m)
    say(trio.mentor, trio, "The sixth")
    wait(1m)
    expect say(trio.mentor, trio, "The seventh") fails e and e.message.contains("six of your")
  })
}
