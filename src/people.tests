import test_tabs { css, open_tab }
import server/scenarios { TestClient, anonymous, checkpoint }
import ./account
import ./helpers { id_of, invited, mailed_code, play, signed_in }
import ./reset

test "a coordinator invites someone, renames them and disables them" with scenarios, test_tabs {
  play(() => {
    (office, since) = (signed_in("admin").open_tab("/people"), checkpoint())
    office.click("Invite someone")
    office.type("Their name", "Mary")
    office.type("Their email", "mary@example.com")
    office.type("Their role", "mentor")
    office.click("Send invitation")
    expect office.texts(css("tbody tr"))[1] == "M Mary mary@example.com Mentor Invited"
    anonymous().send(Server.reset.set_password(mailed_code("mary", since), "a-password"))

    mary = signed_in("mary")
    office.reload()
    office.click("Actions for Mary")
    office.click("Rename")
    office.type("Their name", "Mary Mushi")
    office.click("Save")
    expect mary.send(Server.account.me())
      == account.Me { name: "Mary Mushi", role: :mentor, has_conversations: false }

    office.click("Actions for Mary Mushi")
    office.click("Disable…")
    office.click("Disable")
    expect office.texts(css("tbody tr"))[1] == "MM Mary Mushi mary@example.com Mentor Disabled"
    expect mary.send(Server.account.me()) fails e and e.kind is :signed_out
  })
}

test "a second invitation can't change a role, unless the first is withdrawn" with scenarios {
  play(() => {
    office = signed_in("admin")
    office.send(Server.people.invite("Sam", "sam@example.com", :mentor))
    office.send(Server.people.invite("Sam", "sam@example.com", :mentor))
    as_chaperone = Server.people.invite("Sam", "sam@example.com", :chaperone)
    expect office.send(as_chaperone) fails e
      and e.message == "That address has already been invited as a mentor."
    office.send(Server.people.withdraw(id_of(office, "Sam")))
    office.send(as_chaperone)
  })
}

test "only a coordinator sees or changes accounts" with scenarios {
  play(() => {
    sam = invited("Sam", each(:student, :mentor, :chaperone))
    expect sam.client.send(Server.people.list()) fails e and e.kind is :forbidden
    expect sam.client.send(Server.people.invite("Bo", "bo@example.com", :student)) fails e
      and e.kind is :forbidden
    expect sam.client.send(Server.people.rename(sam.id, Edit.of("Sam", "Grace"))) fails e
      and e.kind is :forbidden
  })
}

test "a coordinator can disable another, even the first, but not herself" with scenarios {
  play(() => {
    (joyce, first) = (invited("Joyce", :coordinator), signed_in("admin"))
    joyce.client.send(Server.people.set_disabled(id_of(first, "Coordinator"), true))
    expect first.send(Server.people.list()) fails e and e.kind is :signed_out
    expect joyce.client.send(Server.people.set_disabled(joyce.id, true)) fails e
      and e.kind is :forbidden
  })
}

test "inviting someone who already has an account says so" with scenarios {
  play(() => {
    _ = invited("Mary", :mentor)
    expect signed_in("admin").send(Server.people.invite("M", "mary@example.com", :student)) fails e
      and e.message == "That name or email address already has an account."
  })
}

// ## Which names are the same

const spaces =
  " \t\n\u{85}\u{a0}\u{1680}\u{2002}\u{2007}\u{2009}\u{200a}\u{2028}\u{202f}\u{205f}\u{3000}"

const zero_widths =
  "\u{ad}\u{34f}\u{180e}\u{200b}\u{200c}\u{200d}\u{200e}\u{202a}\u{2060}\u{fe0f}\u{feff}"

type Piece = a | capital_a | b | space(u8) | zero_width(u8)

fn one_of(choices: Str, choice: u8) -> Text {
  var all = List<Text>()
  for c in choices.chars { all.push("{c}") }
  copy all[Int(choice) % all.size]
}

test "a name is compared by its words as they look, however it's spaced" (pieces: List<Piece>) {
  var written = "", looks = ""
  for piece in pieces {
    (text, look) = match piece {
      :a => (Text("a"), "a")
      :capital_a => (Text("A"), "a")
      :b => (Text("b"), "b")
      :space(choice) => (one_of(spaces, choice), " ")
      :zero_width(choice) => (one_of(zero_widths, choice), "")
    }

    written.add(text)
    looks.add(look)
  }

  expect name_key(written) == looks.words().list().join(" ")
}

// An accent takes no width of its own, but it shows.
expect name_key("Zoe\u{301}") == name_key("Zo\u{e9}") and name_key("Zoe\u{301}") != name_key("Zoe")
