// What has been typed in a conversation and not sent.
import test_tabs { BrowserTab, css }
import server/scenarios { wait }
import ./conversations { open_conversation, say, transcript }
import ./main { play }
import ./pairs { paired }

with scenarios, test_tabs

fn send(tab: BrowserTab, text: Str) {
  tab.type(css("textarea"), text)
  tab.click("Send")
  wait(1s)
}

// The screen has a field's text too, so it's there just once unless a notice quotes it.
fn expect_only_in_field(tab: BrowserTab, draft: Str) {
  expect tab.value(css("textarea")) == draft
  expect tab.screen().split_text(draft).list().size == 2
}

test "a draft comes back after a reload, though she has already sent a message" {
  play(() => {
    trio = paired("Asha", "Mary", "Grace")
    asha = open_conversation(trio.student, trio)
    send(asha, "Hello")
    asha.type("Write to Mary", "draft two")
    asha.reload()
    expect_only_in_field(asha, "draft two")
    expect transcript(trio.mentor, trio).entries.map(it => it.text) == ["Hello"]

    asha.click("Private messages with Grace")
    send(asha, "Shikamoo")
    asha.type("Write privately to Grace", "He asked me")
    asha.reload()
    expect asha.value("Write privately to Grace") == ""
      and not asha.screen().contains("He asked me")
  })
}

type Writer = student | mentor | chaperone

type Step =
  | send
  | send_a_blank
  | send_from_an_earlier_page
  | another_writes
  | open_the_menu
  | leave_and_come_back
  | reload

type Steps = List<Step> where it.size <= 4

test "a draft comes back, whatever its writer did first" (writer: Writer, steps: Steps) {
  set_time_limit(3m)
  play(() => {
    trio = paired()
    say(trio.student, trio, "Shikamoo")
    who = match writer {
      :student => trio.student
      :mentor => trio.mentor
      :chaperone => trio.chaperone
    }

    tab = open_conversation(who, trio)
    for step in steps {
      match step {
        :send => send(tab, "Hello")
        :send_a_blank => send(tab, " ")
        :send_from_an_earlier_page => {
          tab.visit("/conversations/{trio.id}?start=1")
          send(tab, "Hello")
        }
        :another_writes => say(trio.student, trio, "Habari?")
        :open_the_menu => {
          tab.click("Your account")
          tab.press("escape")
        }
        :leave_and_come_back => {
          tab.click("Sambamba")
          tab.click(css(".conversations a"))
        }
        :reload => tab.reload()
      }

      wait(2s)
    }

    tab.type(css("textarea"), "draft two")
    tab.reload()
    expect_only_in_field(tab, "draft two")
  })
}
