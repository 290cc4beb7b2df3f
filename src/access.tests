import calls { Seen }
import server/access_test { Customer }
import server/scenarios { TestClient, anonymous, wait }
import server/two_worlds
import ../share/roles { Role }
import ./concerns
import ./conversations
import ./helpers {
  Fund, Someone, Stage, add_to, also_paired, catch_up, close_on, ending_call, fund, hand_over,
  handover_call, id_of, invited, pair_up, paired, paired_at, play, raise_on, say, signed_in,
  whisper,
}
import ./pairs
import ./people
import ./private_messages

// This fails if someone can see or change what's another's, or use what's only for coordinators. It
// finds each export by itself.
test "each route keeps users apart" with scenarios {
  set_time_limit(5m)
  access_test.run(play, set_up_users, [:shared("/_calls/reset/*")])
}

// This plays a scene twice, with the private messages and without. The outsiders then make every
// call that there is, and the test fails if one byte of a reply differs. What's sent and paired
// afterward would show a gap in the numbers or the ids.
test "neither a mentor nor a coordinator can tell that there are private messages" with scenarios {
  set_time_limit(5m)
  two_worlds.run(play, worlds => {
    (trio, office) = (paired(), signed_in("admin"))
    say(trio.mentor, trio, "Before")
    _ = worlds.secretly(
      owner: trio.chaperone.client,
      outsiders: [trio.mentor.client, office],
      () => {
        whisper(trio.student, trio.chaperone, "She asked for my number")
        trio.chaperone.client.send(Server.private_messages.mark_read(trio.student.id, 1))
        trio.chaperone.client.post_call(Server.private_messages.send(trio.student.id, "Asante"))
      },
    )

    say(trio.student, trio, "After")
    catch_up(trio)
    say(trio.mentor, trio, "And after that")
    _ = raise_on(trio, attached: [1, 2])
    _ = also_paired(trio, "Neema")
    handover = handover_call(trio, invited("Halima", :chaperone).id)
    expect trio.mentor.client.send(handover) fails e and e.kind is :forbidden
    office.send(handover)
  })
}

test "nor can they tell when it's paused, has a new chaperone or has ended" with scenarios {
  set_time_limit(5m)
  stage = each(Stage.paused_at_six, :paused_after_a_week, :handed_over, :ended)
  two_worlds.run(play, worlds => {
    (trio, office) = (paired_at(stage), signed_in("admin"))
    _ = worlds.secretly(owner: trio.student.client, outsiders: [trio.mentor.client, office], () => {
      whisper(trio.student, trio.chaperone, "She asked for my number")
      trio.chaperone.client.send(Server.private_messages.mark_read(trio.student.id, 1))
      whisper(trio.chaperone, trio.student, "Asante")
      trio.student.client.post_call(Server.private_messages.send(trio.chaperone.id, "And again"))
    })

    wait(24h)  // The chaperone's morning mail goes in one world alone.

    // The mentor writes before a review and after one, and is refused or not as the stage has it.
    say(trio.student, trio, "After")
    first = trio.mentor.client.post_call(Server.conversations.send(trio.id, "Hello?"))
    expect (first.status() == 200) == (stage is :handed_over)
    catch_up(trio)
    second = trio.mentor.client.post_call(Server.conversations.send(trio.id, "Hello again"))
    expect (second.status() == 200) == (stage is not :ended)
    _ = trio.mentor.client.post_call(Server.conversations.mark_read(trio.id, 99))
    _ = raise_on(trio, attached: [1, 2])
    quoting = Server.concerns.attached(trio.id, 1, 1)
    expect office.send(quoting).size == 2 and trio.mentor.client.post_call(quoting).status() == 404
    basis = office.send(Server.concerns.open(trio.id, 1)).deciding?.basis else panic("it's for her")
    closing = Server.concerns.close(Seen.of(basis), "Dealt with")
    expect trio.mentor.client.send(closing) fails e and e.kind is :forbidden
    office.send(closing)

    // They're then paired anew, which a thread from before mustn't show in either.
    office.send(ending_call(trio))
    catch_up(trio)
    again = pair_up(trio.student, trio.mentor, trio.chaperone)
    say(again.mentor, again, "A fresh start")
    handover = handover_call(again, id_of(office, "Coordinator"))
    expect trio.mentor.client.send(handover) fails e and e.kind is :forbidden
    office.send(handover)
    withdraw_an_invitation(office, trio.mentor)
  })
}

// two_worlds doesn't find a working call of this by itself.
fn withdraw_an_invitation(office: TestClient, outsider: Someone) {
  office.send(Server.people.invite("Mistyped", "mistyped@example.com", :student))
  withdrawing = Server.people.withdraw(id_of(office, "Mistyped"))
  expect outsider.client.send(withdrawing) fails e and e.kind is :forbidden
  office.send(withdrawing)
}

test "neither a coordinator nor another chaperone can tell what a message says" with scenarios {
  set_time_limit(5m)
  two_worlds.run(play, worlds => {
    (trio, office, halima) = (paired(), signed_in("admin"), invited("Halima", :chaperone))
    _ = worlds.secretly_either(
      owner: trio.student.client,
      outsiders: [office, halima.client],
      () => trio.mentor.client.post_call(Server.conversations.send(trio.id, "Habari?")),
      () => trio.mentor.client.post_call(Server.conversations.send(trio.id, "Call me tonight")),
    )

    // A concern shows her the message after it, and no other.
    say(trio.student, trio, "Nzuri")
    _ = raise_on(trio, attached: [2])
    withdraw_an_invitation(office, halima)
    handover = handover_call(trio, invited("Rehema", :chaperone).id)
    expect halima.client.send(handover) fails e and e.kind is :forbidden
    office.send(handover)
  })
}

test "only a coordinator can tell what someone's email address is" with scenarios {
  set_time_limit(5m)
  two_worlds.run(play, worlds => {
    (office, mary) = (signed_in("admin"), invited("Mary", :mentor))
    _ = worlds.secretly_either(
      owner: office,
      outsiders: [mary.client, anonymous()],
      () => office.post_call(Server.people.invite("Sam", "sam@example.com", :student)),
      () => office.post_call(Server.people.invite("Sam", "amy@example.com", :student)),
    )
  })
}

test "nor can the people who share a conversation with them" with scenarios {
  set_time_limit(5m)
  role = each(Role.student, :mentor, :chaperone)
  two_worlds.run(play, worlds => {
    (office, trio) = (signed_in("admin"), paired())
    _ = worlds.secretly_either(
      owner: office,
      outsiders: [trio.student.client, trio.mentor.client, trio.chaperone.client],
      () => office.post_call(Server.people.invite("Sam", "sam@example.com", role)),
      () => office.post_call(Server.people.invite("Sam", "amy@example.com", role)),
    )

    var seats = [trio.student.id, trio.mentor.id, trio.chaperone.id]
    seats[Int(role)] = id_of(office, "Sam")
    handover = handover_call(trio, id_of(office, "Coordinator"))
    for outsider in [trio.student, trio.mentor, trio.chaperone] {
      expect outsider.client.send(handover) fails e and e.kind is :forbidden
    }

    office.send(handover)
    office.send(ending_call(trio))
    _ = office.send(Server.pairs.add(seats[0], seats[1], seats[2]))
  })
}

test "a concern without a hold gives the mentor, the student and another chaperone no sign"
    with scenarios {
  set_time_limit(5m)
  is_closed = each(false, true)
  two_worlds.run(play, worlds => {
    Fund { asha, neema, mary, grace, halima, joyce, .. } = fund()
    say(mary, asha, "Before")
    _ = worlds.secretly(
      owner: grace.client,
      outsiders: [mary.client, asha.student.client, halima.client],
      () => {
        reply = grace.client.post_call(Server.concerns.raise(asha.id, "Please look", [1], false))
        add_to(asha, "And more")
        if is_closed { close_on(joyce, asha) }
        reply
      },
    )

    for trio in [asha, neema] { say(mary, trio, "After") }
    _ = raise_on(neema, attached: [1])
  })
}

test "neither the mentor nor a student can tell which conversation caused a hold" with scenarios {
  set_time_limit(5m)
  two_worlds.run(play, worlds => {
    Fund { asha, neema, mary, grace, halima, joyce, .. } = fund()
    for trio in [asha, neema] { say(mary, trio, "Before") }
    _ = worlds.secretly_either(
      owner: joyce.client,
      outsiders: [mary.client, asha.student.client, neema.student.client],
      () => grace.client.post_call(Server.concerns.raise(asha.id, "Please look", [1], true)),
      () => halima.client.post_call(Server.concerns.raise(neema.id, "Please look", [1], true)),
    )

    for outsider in [mary, asha.student, neema.student] {
      handover = handover_call(asha, halima.id)
      expect outsider.client.send(handover) fails e and e.kind is :forbidden
      expect outsider.client.send(Server.people.withdraw(grace.id)) fails e and e.kind is :forbidden
    }
  })
}

test "a mentor on hold can't tell that anything has been written, handed over or ended"
    with scenarios {
  set_time_limit(5m)
  two_worlds.run(play, worlds => {
    Fund { asha, mary, grace, halima, joyce, .. } = fund()
    say(mary, asha, "Send me your WhatsApp number")
    _ = raise_on(asha, with_hold: true)
    _ = worlds.secretly(owner: asha.student.client, outsiders: [mary.client], () => {
      say(asha.student, asha, "0712 345 678")
      whisper(asha.student, grace, "She asked for my number")
      catch_up(asha)
      hand_over(asha, halima.id, by: joyce)
      joyce.client.post_call(ending_call(asha))
    })
  })
}

// This is called for each of two customers, on one server.
fn set_up_users(name: Str) -> Customer {
  (office, trio) =
    (signed_in("admin"), paired("student-{name}", "mentor-{name}", "chaperone-{name}"))
  (signed_out, leaver) = (invited("old-{name}", :student), invited("left-{name}", :coordinator))
  spare = pair_up(invited("spare-{name}", :student), trio.mentor, leaver)
  say(spare.student, spare, "Hello again to {name}")
  say(trio.mentor, trio, "Hello from {name}")
  catch_up(trio)
  say(trio.student, trio, "Hello to {name}")
  whisper(trio.student, trio.chaperone, "A secret of {name}")
  _ = trio.chaperone.client.send(Server.concerns.raise(trio.id, "A worry of {name}", [1], false))
  add_to(trio, "Another worry of {name}", attached: [2])
  expect signed_out.client.post("/_calls/sign_out", "").status() == 204
  Customer {
    people: [trio.chaperone.client, trio.student.client, trio.mentor.client],
    staff: [copy office],
    staff_only: [
      "/_calls/people/*", "/_calls/pairs/*", "/_calls/concerns/list", "/_calls/concerns/open_count",
      "/_calls/concerns/close",
    ],
    refused: [(signed_out.client, "/_calls/account/me")],
    leavers: [(leaver.client, office.new_call(Server.people.set_disabled(leaver.id, true)))],
  }
}
