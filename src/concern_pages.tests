// Concerns, through the page.
import test_tabs { BrowserTab, css }
import server/scenarios { becomes_true, wait }
import ./concerns { Fund, add_to, close_on, fund, raise_on }
import ./conversations { say, say_many }
import ./main { play }
import ./pairs { Trio, pair_up }
import ./people { Someone, invited, invited_at }

with scenarios, test_tabs

fn open_concern(who: Someone, trio: Trio) -> BrowserTab {
  who.client.open_tab("/concerns/{trio.id}/1")
}

// ## The coordinator's screens

test "a coordinator sees a concern's people, notes, hold and attached messages, and no other" {
  play(() => {
    Fund { asha, mary, joyce, .. } = fund()
    office = joyce.client.open_tab("/concerns")
    expect office.is_visible("No concern has been raised.")
    expect office.texts(css("nav a[href='/concerns']")) == ["Concerns"]
    for text in ["Shikamoo", "How is school?", "Send me your WhatsApp number"] {
      say(mary, asha, text)
    }

    wait(1m)
    _ = raise_on(asha, attached: [3], with_hold: true)
    expect becomes_true(
      3s,
      () => office.texts(css("nav a[href='/concerns']")) == ["Concerns 1 open"],
    )

    wait(1s)
    office.click(css("a.row-link"))
    expect office.texts(css(".seats div")) == ["Student Asha", "Mentor Mary", "Chaperone Grace"]
    expect office.texts(css(".byline, .text")) == [
      "Grace turned on the hold · Mar 1, 2027, 9:01 AM",
      "Grace · Mar 1, 2027, 9:01 AM",
      "Please look",
      "Mary (mentor) · Mar 1, 2027, 9:00 AM",
      "Send me your WhatsApp number",
    ]
    for other in ["Shikamoo", "How is school?"] {
      expect not office.received_text().contains(other)
    }
  })
}

test "the list of concerns keeps its order, and is searched by the mentor alone" {
  play(() => {
    Fund { asha, neema, grace, joyce, .. } = fund()
    rose = pair_up(invited("Rosemary", :student), invited("Ann", :mentor), grace)
    for trio in [asha, rose, neema] {
      _ = raise_on(trio, with_hold: trio.id == neema.id)
      wait(1h)
    }

    close_on(joyce, asha)
    office = joyce.client.open_tab("/concerns")
    rows: List<Text> = [
      "Mary Neema Halima Open, with a hold Mar 1, 2027, 11:00 AM",
      "Ann Rosemary Grace Open Mar 1, 2027, 10:00 AM",
      "Mary Asha Grace Closed Mar 1, 2027, 9:00 AM Mar 1, 2027, 12:00 PM",
    ]
    expect office.texts(css("tbody tr")) == rows
    expect office.texts(css("nav a[href='/concerns']")) == ["Concerns 2 open"]
    office.type("Search by mentor", "mary")
    expect becomes_true(2s, () => office.texts(css("tbody tr")) == [rows[0], rows[2]])
  })
}

test "a concern shows a namesake's address to a coordinator, and none to its chaperone" {
  play(() => {
    Fund { mary, halima, joyce, .. } = fund()
    namesakes =
      ["n1", "n2"].map(login => pair_up(invited_at(login, "Neema John", :student), mary, halima))
    say(namesakes[1].student, namesakes[1], "Habari?")
    _ = raise_on(namesakes[1], attached: [1])
    office = joyce.client.open_tab("/concerns")
    expect office.texts(css("tbody tr"))[0].starts_with("Mary Neema John (n2@example.com) Halima")
    office.click(css("a.row-link"))
    expect office.texts(css(".seats dd")) == ["Neema John (n2@example.com)", "Mary", "Halima"]
    expect office.texts(css("blockquote b")) == ["Neema John (n2@example.com)"]

    tab = open_concern(halima, namesakes[1])
    expect tab.texts(css(".seats dd")) == ["Neema John", "Mary", "Halima"]
    expect not (tab.screen() + tab.received_text()).contains("@example.com")
  })
}

test "attached messages that couldn't be loaded say so, and can be tried again" {
  play(() => {
    Fund { asha, mary, joyce, .. } = fund()
    say_many(mary, asha, 1)
    _ = raise_on(asha)
    office = open_concern(joyce, asha)
    office.set_network(:lost_request(99), only: "attached")
    add_to(asha, "This one", attached: [1])
    expect becomes_true(40s, () => office.is_visible("Try again"))
    office.set_network(:ok)
    wait(1s)
    office.click("Try again")
    expect office.texts(css("blockquote .text")) == ["1"]
  })
}
