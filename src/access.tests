import server/access_test { Customer }
import server/scenarios { anonymous, wait }
import server/two_worlds
import ./account { signed_in }
import ./main { play }
import ./pairs { Stage, assignment, pair_up, paired, paired_at }
import ./people { id_of, invited }
import ./private_messages { whisper }
import ./reviews { catch_up }
import ../share/roles { Role }
import ./conversations { say }

// This fails if someone can see or change what's another's, or use what's only for coordinators. It
// finds each export by itself.
test "each route keeps users apart" with scenarios {
  set_time_limit(5m)
  access_test.run(play, set_up_users, [:shared("/_calls/reset/*")])
}

// This plays a scene twice, with the private messages and without. The outsiders then make every
// call that there is, and the test fails if one byte of a reply differs. What's sent and paired
// afterward would show a gap in the numbers or the ids.
test "neither a mentor nor a coordinator can tell that there are private messages" with scenarios {
  set_time_limit(5m)
  two_worlds.run(play, worlds => {
    (trio, office) = (paired(), signed_in("admin"))
    say(trio.mentor, trio, "Before")
    _ = worlds.secretly(
      owner: trio.chaperone.client,
      outsiders: [trio.mentor.client, office],
      () => {
        whisper(trio.student, trio.chaperone, "She asked for my number")
        trio.chaperone.client.send(Server.private_messages.mark_read(trio.student.id, 1))
        trio.chaperone.client.post_call(Server.private_messages.send(trio.student.id, "Asante"))
      },
    )

    say(trio.student, trio, "After")
    catch_up(trio)
    say(trio.mentor, trio, "And after that")
    _ = pair_up(invited("Neema", :student), trio.mentor, trio.chaperone)
    handing_over = Server.pairs.hand_over(assignment(trio), invited("Zawadi", :chaperone).id)
    expect trio.mentor.client.send(handing_over) fails e and e.kind is :forbidden
    office.send(handing_over)
  })
}

test "nor can they tell when it's paused, has a new chaperone or has ended" with scenarios {
  set_time_limit(5m)
  stage = each(Stage.paused_at_six, :paused_after_a_week, :handed_over, :ended)
  two_worlds.run(play, worlds => {
    (trio, office) = (paired_at(stage), signed_in("admin"))
    _ = worlds.secretly(owner: trio.student.client, outsiders: [trio.mentor.client, office], () => {
      whisper(trio.student, trio.chaperone, "She asked for my number")
      trio.chaperone.client.send(Server.private_messages.mark_read(trio.student.id, 1))
      whisper(trio.chaperone, trio.student, "Asante")
      trio.student.client.post_call(Server.private_messages.send(trio.chaperone.id, "And again"))
    })

    wait(24h)  // The chaperone's morning mail goes in one world alone.

    // The mentor writes before a review and after one, and is refused or not as the stage has it.
    say(trio.student, trio, "After")
    first = trio.mentor.client.post_call(Server.conversations.send(trio.id, "Hello?"))
    expect (first.status() == 200) == (stage is :handed_over)
    catch_up(trio)
    second = trio.mentor.client.post_call(Server.conversations.send(trio.id, "Hello again"))
    expect (second.status() == 200) == (stage is not :ended)
    _ = trio.mentor.client.post_call(Server.conversations.mark_read(trio.id, 99))

    // They're then paired anew, which a thread from before mustn't show in either.
    office.send(Server.pairs.end(assignment(trio)))
    catch_up(trio)
    again = pair_up(trio.student, trio.mentor, trio.chaperone)
    say(again.mentor, again, "A fresh start")
  })
}

test "neither a coordinator nor another chaperone can tell what a message says" with scenarios {
  set_time_limit(5m)
  two_worlds.run(play, worlds => {
    (trio, office, zawadi) = (paired(), signed_in("admin"), invited("Zawadi", :chaperone))
    _ = worlds.secretly_either(
      owner: trio.student.client,
      outsiders: [office, zawadi.client],
      () => trio.mentor.client.post_call(Server.conversations.send(trio.id, "Habari?")),
      () => trio.mentor.client.post_call(Server.conversations.send(trio.id, "Call me tonight")),
    )

    handing_over = Server.pairs.hand_over(assignment(trio), invited("Upendo", :chaperone).id)
    expect zawadi.client.send(handing_over) fails e and e.kind is :forbidden
    office.send(handing_over)
  })
}

test "only a coordinator can tell what someone's email address is" with scenarios {
  set_time_limit(5m)
  two_worlds.run(play, worlds => {
    (office, grace) = (signed_in("admin"), invited("Grace", :mentor))
    _ = worlds.secretly_either(
      owner: office,
      outsiders: [grace.client, anonymous()],
      () => office.post_call(Server.people.invite("Ann", "ann@example.com", :student)),
      () => office.post_call(Server.people.invite("Ann", "amy@example.com", :student)),
    )
  })
}

test "nor can the people who share a conversation with them" with scenarios {
  set_time_limit(5m)
  role = each(Role.student, :mentor, :chaperone)
  two_worlds.run(play, worlds => {
    (office, trio) = (signed_in("admin"), paired())
    _ = worlds.secretly_either(
      owner: office,
      outsiders: [trio.student.client, trio.mentor.client, trio.chaperone.client],
      () => office.post_call(Server.people.invite("Ann", "ann@example.com", role)),
      () => office.post_call(Server.people.invite("Ann", "amy@example.com", role)),
    )

    var seats = [trio.student.id, trio.mentor.id, trio.chaperone.id]
    seats[Int(role)] = id_of(office, "Ann")
    handing_over = Server.pairs.hand_over(assignment(trio), id_of(office, "Coordinator"))
    for outsider in [trio.student, trio.mentor, trio.chaperone] {
      expect outsider.client.send(handing_over) fails e and e.kind is :forbidden
    }

    office.send(handing_over)
    office.send(Server.pairs.end(assignment(trio)))
    _ = office.send(Server.pairs.add(seats[0], seats[1], seats[2]))
  })
}

// This is called for each of two customers, on one server.
fn set_up_users(name: Str) -> Customer {
  (office, trio) =
    (signed_in("admin"), paired("student-{name}", "mentor-{name}", "chaperone-{name}"))
  (signed_out, leaver) = (invited("old-{name}", :student), invited("left-{name}", :coordinator))
  spare = pair_up(invited("spare-{name}", :student), trio.mentor, leaver)
  say(spare.student, spare, "Hello again to {name}")
  say(trio.mentor, trio, "Hello from {name}")
  catch_up(trio)
  say(trio.student, trio, "Hello to {name}")
  whisper(trio.student, trio.chaperone, "A secret of {name}")
  expect signed_out.client.post("/_calls/sign_out", "").status() == 204
  Customer {
    people: [trio.chaperone.client, trio.student.client, trio.mentor.client],
    staff: [copy office],
    staff_only: ["/_calls/people/*", "/_calls/pairs/*"],
    refused: [(signed_out.client, "/_calls/account/me")],
    leavers: [(leaver.client, office.new_call(Server.people.set_disabled(leaver.id, true)))],
  }
}
