import test_tabs { css }
import server/scenarios
import ./account { signed_in }
import ./main { play }
import ./people { Name, Someone, id_of, invited }

// A conversation's id, and its people.
pub data Trio { id: Text, student: Someone, mentor: Someone, chaperone: Someone }

pub fn paired(student: Name = "Amina", mentor: Name = "Grace", chaperone: Name = "Rehema") -> Trio {
  pair_up(invited(student, :student), invited(mentor, :mentor), invited(chaperone, :chaperone))
}

pub fn pair_up(student: Someone, mentor: Someone, chaperone: Someone) -> Trio {
  id = signed_in("admin").send(Server.pairs.add(student.id, mentor.id, chaperone.id))
  Trio { id, student, mentor, chaperone }
}

test "a coordinator pairs a student with a mentor, and gives them a chaperone"
    with scenarios, test_tabs {
  play(() => {
    (_, _) = (paired(), invited("Neema", :student))
    office = signed_in("admin").open_tab("/pairs")
    office.click("New pair")
    office.type("Student", "nee")
    office.click("Neema (0 conversations)")
    office.type("Mentor", "g")
    office.click("Grace (1 conversation)")
    office.type("Chaperone", "coord")
    office.click("Coordinator (0 conversations)")
    office.click("Pair them")
    expect office.texts(css("tbody tr")).sorted() == [
      "Amina Grace Rehema 0 of 6 Caught up Not yet",
      "Neema Grace Coordinator 0 of 6 Caught up Not yet",
    ]
  })
}

test "a pairing is refused if it's a repeat, or someone doesn't fit their seat" with scenarios {
  play(() => {
    (trio, office, neema) = (paired(), signed_in("admin"), invited("Neema", :student))
    (amina, grace, rehema) = (trio.student.id, trio.mentor.id, trio.chaperone.id)
    expect office.send(Server.pairs.add(amina, grace, rehema)) fails e
      and e.message == "Those two are already paired."
    expect office.send(Server.pairs.add(rehema, grace, rehema)) fails e and e.field == "student_id"
    expect office.send(Server.pairs.add(neema.id, amina, rehema)) fails e and e.field == "mentor_id"
    expect office.send(Server.pairs.add(neema.id, grace, grace)) fails e
      and e.field == "chaperone_id"

    office.send(Server.people.set_disabled(rehema, true))
    expect office.send(Server.pairs.add(neema.id, grace, rehema)) fails e
      and e.field == "chaperone_id"
    expect office.send(Server.pairs.candidates()).chaperones.map(it => it.name) == ["Coordinator"]
  })
}

test "an invitation can't be withdrawn from someone who has been paired" with scenarios {
  play(() => {
    (trio, office) = (paired(), signed_in("admin"))
    office.send(Server.people.invite("Neema", "neema@example.com", :student))
    neema = id_of(office, "Neema")
    _ = office.send(Server.pairs.add(neema, trio.mentor.id, trio.chaperone.id))
    expect office.send(Server.people.withdraw(neema)) fails e and e.message.contains("disable")
  })
}
