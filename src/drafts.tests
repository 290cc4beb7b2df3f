// What has been typed in a conversation and not sent.
import test_tabs { BrowserTab, css }
import server/scenarios { wait }
import ./helpers {
  has_stored, invited, open_conversation, pair_up, paired, play, say, sign_in_by_form, transcript,
}

with scenarios, test_tabs

fn send(tab: BrowserTab, text: Str) {
  tab.type(css("textarea"), text)
  tab.click("Send")
  wait(1s)
}

// The screen has a field's text too, so it's there just once unless a notice quotes it.
fn expect_only_in_field(tab: BrowserTab, draft: Str) {
  expect tab.value(css("textarea")) == draft
  expect tab.screen().split_text(draft).list().size == 2
}

test "a draft comes back after a reload, though she has already sent a message" {
  play(() => {
    trio = paired()
    asha = open_conversation(trio.student, trio)
    send(asha, "Hello")
    asha.type("Write to Mary", "draft two")
    asha.reload()
    expect_only_in_field(asha, "draft two")
    expect transcript(trio.mentor, trio).entries.map(it => it.text) == ["Hello"]

    asha.click("Private messages with Grace")
    send(asha, "Shikamoo")
    asha.type("Write privately to Grace", "He asked me")
    asha.reload()
    expect asha.value("Write privately to Grace") == ""
      and not asha.screen().contains("He asked me")
  })
}

test "a draft stays with its conversation through a link or a closed tab, but not a sign-out" {
  set_time_limit(2m)
  play(() => {
    trio = paired()
    other = pair_up(trio.student, invited("Ann", :mentor), trio.chaperone)
    asha = open_conversation(trio.student, trio)
    asha.type("Write to Mary", "draft two")
    asha.click(css(".conversations a[href='/conversations/{other.id}']"))
    expect asha.value("Write to Ann") == "" and not asha.screen().contains("draft two")
    asha.back()
    expect_only_in_field(asha, "draft two")
    asha.close()

    again = open_conversation(trio.student, trio)
    expect_only_in_field(again, "draft two")
    expect has_stored(again, "draft two")
    again.click("Your account")
    again.click("Sign out")
    expect again.is_visible("Karibu") and not has_stored(again, "draft two")

    sign_in_by_form(again, "asha", "a-password")
    again.visit("/conversations/{trio.id}")
    expect again.value("Write to Mary") == "" and not again.screen().contains("draft two")
  })
}

test "a draft that she has discarded doesn't come back" {
  play(() => {
    trio = paired()
    asha = open_conversation(trio.student, trio)
    asha.type("Write to Mary", "draft two")
    asha.reload()
    expect_only_in_field(asha, "draft two")
    asha.click("Discard")
    expect asha.value("Write to Mary") == ""
    asha.reload()
    expect asha.value("Write to Mary") == "" and not asha.screen().contains("draft two")
  })
}

test "a message whose answer a reload cuts off isn't left in the field to be sent again" {
  play(() => {
    trio = paired()
    asha = open_conversation(trio.student, trio)
    asha.type("Write to Mary", "Hello")
    asha.set_network(:lost_reply(1))
    asha.click("Send")
    asha.reload()
    wait(15s)
    expect transcript(trio.mentor, trio).entries.map(it => it.text) == ["Hello"]
    expect asha.value("Write to Mary") == ""
    asha.click("Dismiss")
    send(asha, "Habari?")
    expect transcript(trio.mentor, trio).entries.map(it => it.text) == ["Hello", "Habari?"]
  })
}

type Writer = student | mentor | chaperone

type Step =
  | send
  | send_a_blank
  | send_from_an_earlier_page
  | another_writes
  | open_the_menu
  | leave_and_come_back
  | reload

type Steps = List<Step> where it.size <= 4

test "a draft comes back, whatever its writer did first" (writer: Writer, steps: Steps) {
  set_time_limit(3m)
  play(() => {
    trio = paired()
    say(trio.student, trio, "Shikamoo")
    who = match writer {
      :student => trio.student
      :mentor => trio.mentor
      :chaperone => trio.chaperone
    }

    tab = open_conversation(who, trio)
    for step in steps {
      match step {
        :send => send(tab, "Hello")
        :send_a_blank => send(tab, " ")
        :send_from_an_earlier_page => {
          tab.visit("/conversations/{trio.id}?start=1")
          send(tab, "Hello")
        }
        :another_writes => say(trio.student, trio, "Habari?")
        :open_the_menu => {
          tab.click("Your account")
          tab.press("escape")
        }
        :leave_and_come_back => {
          tab.click("Sambamba")
          tab.click(css(".conversations a"))
        }
        :reload => tab.reload()
      }

      wait(2s)
    }

    tab.type(css("textarea"), "draft two")
    tab.reload()
    expect_only_in_field(tab, "draft two")
  })
}
