// The example in README.md, step by step and in one tab.
import test_tabs { BrowserTab, css, open_tab }
import server/scenarios { Checkpoint, checkpoint, wait }
import ./helpers { mailed_code, play, sign_in_by_form }

fn join(tab: BrowserTab, login: Str, since: Checkpoint) {
  tab.visit("/reset#{mailed_code(login, since)}")
  tab.type("Password", "another long password")
  tab.click("Set password")
  tab.click("Sign in with it")
  sign_in_by_form(tab, login, "another long password")
}

fn write_to_asha(tab: BrowserTab, text: Str) {
  tab.type("Write to Asha", text)
  tab.click("Send")
  wait(1s)
}

test "the README's example pauses a mentor at six, and a review lets them write again"
    with scenarios, test_tabs {
  set_time_limit(2m)
  play(() => {
    (tab, since) = (open_tab("/"), checkpoint())
    seats = [("Student", "Asha"), ("Mentor", "Mary"), ("Chaperone", "Grace")]
    sign_in_by_form(tab, "admin", "a-password")
    tab.click("People")
    for (seat, name) in seats {
      tab.click("Invite someone")
      tab.type("Their name", name)
      tab.type("Their email", "{name.lower_ascii()}@example.com")
      tab.type("Their role", seat.lower_ascii())
      tab.click("Send invitation")
    }

    tab.click("Pairs")
    tab.click("New pair")
    for (seat, name) in seats {
      tab.type(seat, name)
      tab.click(css("[role=option]"))
    }

    tab.click("Pair them")

    join(tab, "mary", since)
    tab.click(css(".conversations a", showing: "Asha"))
    for number in 1..=6 { write_to_asha(tab, "{number}") }
    expect tab.is_disabled("Send")
    expect tab.is_visible(
      "Six of your messages are waiting to be reviewed. You can send again when Grace catches up."
    )

    join(tab, "grace", since)
    expect tab.is_visible("Paused: six waiting")
    tab.click("Read Asha and Mary")
    tab.click("Mark 6 reviewed, up to here")

    tab.click("Your account")
    tab.click("Sign out")
    sign_in_by_form(tab, "mary", "another long password")
    tab.click(css(".conversations a", showing: "Asha"))
    expect tab.is_visible("Grace has reviewed up to here") and tab.is_visible("0 of 6")
    write_to_asha(tab, "7")
    expect tab.texts(css(".text")).last() == "7"
  })
}
