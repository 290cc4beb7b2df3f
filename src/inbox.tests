import test_tabs { css }
import server/scenarios { becomes_true, wait }
import ./conversations
import ./helpers {
  also_paired, busy_week, invited, paired, paired_at, play, raise_on, say, say_many,
}

with scenarios, test_tabs

test "a chaperone sees the conversations that are closest to stopping first" {
  play(() => {
    grace = busy_week().chaperone.client.open_tab("/")
    expect grace.texts(css(".conversations a > div")) == [
      "Stale 1 to read with Mary 1 of 6 Paused: waited a week",
      "Full 6 to read with Mary 6 of 6 Paused: six waiting",
      "Aging 1 to read with Mary 1 of 6 Pauses in 1 day",
      "Four 4 to read with Mary 4 of 6 Pauses in 6 days",
      "Chatty 9 to read with Mary",
      "Quiet with Mary",
    ]
    expect grace.texts(css(".stats dd")) == ["2", "21", "1 of 6"]

    grace.click("Read Stale and Mary")
    grace.click("Mark 1 reviewed, up to here")
    expect grace.texts(css(".conversations b"))[..4] == ["Full", "Aging", "Four", "Chatty"]
  })
}

test "a paused conversation that's on hold says so, and still counts among her paused ones" {
  play(() => {
    trio = paired_at(:paused_at_six)
    _ = raise_on(trio, with_hold: true)
    grace = trio.chaperone.client.open_tab("/")
    expect grace.texts(css(".conversations a > div")) == ["Asha 6 to read with Mary 6 of 6 On hold"]
    expect grace.texts(css(".stats dd")) == ["1", "6", "0 of 1"]
  })
}

test "the chaperone's list changes order as time passes, with nothing sent" {
  play(() => {
    asha = paired()
    neema = also_paired(asha, "Neema")
    say_many(asha.mentor, asha, 1)
    wait(48h)
    say_many(neema.mentor, neema, 3)
    wait(36h - 2m)  // Three messages are half of the limit, as three and a half days are.
    grace = asha.chaperone.client.open_tab("/")
    expect grace.texts(css(".conversations b")) == ["Neema", "Asha"]
    wait(3m)
    expect becomes_true(5s, () => grace.texts(css(".conversations b")) == ["Asha", "Neema"])
  })
}

test "a mentor sees their latest conversation first, and a student sees only her own" {
  play(() => {
    asha = paired()
    neema = also_paired(asha, "Neema")
    say(neema.mentor, neema, "How were the exams?")
    wait(1h)
    say(asha.student, asha, "Shikamoo")
    mary = asha.mentor.client.open_tab("/")
    expect mary.texts(css(".conversations b")) == ["Asha", "Neema"]
    expect mary.texts(css(".preview")) == ["Shikamoo", "You: How were the exams?"]
    expect neema.student.client.open_tab("/").texts(css(".conversations .preview"))
      == ["How were the exams?"]
  })
}

test "a message is new until it has been shown, and one's own never are" {
  play(() => {
    trio = paired()
    say_many(trio.mentor, trio, 2)
    say(trio.student, trio, "Sent from another phone")
    asha = trio.student.client.open_tab("/")
    expect asha.texts(css(".conversations .new")) == ["2 new"]
    asha.click(css(".conversations a"))
    expect becomes_true(3s, () => asha.count(css(".new")) == 0)

    asha.visit("/")
    trio.student.client.send(Server.conversations.mark_read(trio.id, each(0, 99)))
    say(trio.mentor, trio, "One more")
    expect becomes_true(3s, () => asha.texts(css(".conversations .new")) == ["1 new"])
    expect trio.mentor.client.send(Server.inbox.list())[0].unread == 1
  })
}

test "someone who hasn't been paired is told so" {
  play(() => {
    tab = invited("Sam", each(:student, :mentor, :chaperone)).client.open_tab("/")
    expect tab.is_visible("You have no conversations yet. The fund's coordinator sets them up.")
  })
}
