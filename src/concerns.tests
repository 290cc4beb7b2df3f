import json
import tasks
import server/scenarios { wait }
import ./helpers {
  Fund, Someone, Trio, add_to, basis_of, close_on, concern_of, end_pairing, fund, hand_over,
  invited, longest_text, pair_up, play, put_on_hold, raise_on, say, say_many, transcript, whisper,
}

with scenarios

fn quotes(reader: Someone, trio: Trio, position: Int) -> List<Text> {
  reader.client.send(Server.concerns.attached(trio.id, 1, position))
    .map(it => "{it.stamp.by.name}: {it.text}")
}

test "a coordinator reads the notes and what's attached to each, which stays unreviewed" {
  play(() => {
    Fund { asha, mary, joyce, .. } = fund()
    say_many(mary, asha, 3)
    say(asha.student, asha, "No")
    expect raise_on(asha, attached: [3]) == 1
    add_to(asha, "And her answer", attached: [4, 3, 4])
    expect concern_of(joyce, asha).notes.map(it => "{it.stamp.by.name}: {it.text}")
      == ["Grace: Please look", "Grace: And her answer"]
    expect quotes(joyce, asha, 1) == ["Mary: 3"]
      and quotes(joyce, asha, 2) == ["Mary: 3", "Asha: No"]
    expect transcript(joyce, asha) fails e and e.kind is :not_found
    expect transcript(mary, asha).progress.unreviewed == 4
  })
}

test "nobody else sees a concern, and only the chaperone raises one or adds to it" {
  play(() => {
    Fund { asha, mary, halima, joyce, .. } = fund()
    others = [asha.student, mary, halima, joyce]
    for other in others {
      expect raise_on(Trio { ..asha, chaperone: other }) fails e and e.kind is :not_found
    }

    expect raise_on(asha) == 1
    for other in others {
      expect add_to(Trio { ..asha, chaperone: other }, "More") fails e and e.kind is :not_found
      expect put_on_hold(Trio { ..asha, chaperone: other }) fails e and e.kind is :not_found
      expect other.client.send(Server.concerns.in_conversation(asha.id)) fails e
        and e.kind is :not_found
    }

    for outsider in others[..3] {
      expect concern_of(outsider, asha) fails e and e.kind is :not_found
      expect quotes(outsider, asha, 1) fails e and e.kind is :not_found
    }

    expect raise_on(asha) fails e and e.message.contains("already has an open concern")
    seen = concern_of(joyce, asha)
    expect seen.notes.size == 1 and seen.summary.hold is none and not seen.is_chaperone
  })
}

test "a note that's blank or too long, or has too many messages or another's, saves nothing" {
  play(() => {
    Fund { asha, neema, grace, .. } = fund()
    say_many(asha.student, asha, 21)
    say_many(neema.student, neema, 22)
    for _ in 0..22 { whisper(asha.student, grace, "A secret") }
    twenty = List.filled_by(20, i => Int(i) + 1)
    unfit: List<(Text, List<Int>)> = [
      (" \n", []),
      ("x".repeat(2_001), []),
      ("Look", twenty + [21]),
      ("Look", [1, 22]),
      ("Look", [0]),
    ]

    // These are sent as JSON, since most don't fit the types that a page would use.
    for call in ["raise", "add_note"] {
      path: Text = "/_calls/concerns/{call}"
      for (text, attached) in unfit {
        expect grace.client.post(path, note_json(call, asha, text, attached)).status() == 400
      }

      expect grace.client.post(path, note_json(call, asha, longest_text, twenty)).status() == 200
    }

    expect concern_of(grace, asha).notes.map(it => it.text) == [longest_text, longest_text]
  })
}

fn note_json(call: Str, trio: Trio, text: Text, attached: List<Int>) -> Text {
  if call == "raise" {
    json.fill(`{"id": ?, "text": ?, "attached": ?, "with_hold": true}`, trio.id, text, attached)
  } else {
    json.fill(`{"id": ?, "text": ?, "attached": ?, "number": 1}`, trio.id, text, attached)
  }
}

test "a concern with 100 notes refuses another, but its hold can still be turned on" {
  play(() => {
    Fund { asha, grace, .. } = fund()
    _ = raise_on(asha)
    for position in 2..=100 { add_to(asha, "{position}") }
    expect add_to(asha, "101") fails e and e.message == "A concern can't have more than 100 notes."
    put_on_hold(asha)
    seen = concern_of(grace, asha)
    expect seen.notes.size == 100 and seen.summary.hold?.by.name == "Grace"
  })
}

test "a concern can be raised after an ending, and passes to the new chaperone with its hold" {
  play(() => {
    Fund { asha, grace, halima, joyce, .. } = fund()
    end_pairing(asha, by: joyce)
    _ = raise_on(asha, with_hold: true)
    hand_over(asha, halima.id, by: joyce)
    expect concern_of(grace, asha) fails e and e.kind is :not_found
    expect add_to(asha, "More") fails e and e.kind is :not_found

    handed_over = Trio { ..asha, chaperone: halima }
    add_to(handed_over, "I've taken this on")
    put_on_hold(handed_over)
    seen = concern_of(halima, asha)
    expect seen.summary.chaperone.name == "Halima" and seen.summary.hold?.by.name == "Grace"
    expect seen.notes.map(it => it.stamp.by.name) == ["Grace", "Halima"] and seen.is_chaperone
  })
}

// ## Closing

test "only a coordinator closes a concern, and the chaperone can then read it and raise another" {
  play(() => {
    Fund { asha, grace, joyce, .. } = fund()
    _ = raise_on(asha)
    expect concern_of(grace, asha).deciding is none
    closing = Server.concerns.close(basis_of(joyce, asha), longest_text)
    expect grace.client.send(closing) fails e and e.kind is :forbidden
    for outcome in [Text(" "), "x".repeat(2_001)] {
      body = closing.body.replace(longest_text, outcome)
      expect joyce.client.post("/_calls/concerns/close", body).status() == 400
    }

    expect concern_of(grace, asha).outcome is none
    joyce.client.send(closing)
    outcome = concern_of(grace, asha).outcome else panic("it's closed")
    expect outcome.stamp.by.name == "Joyce" and outcome.text == longest_text
    expect raise_on(asha) == 2

    // A late call for the first doesn't land on the second.
    expect add_to(asha, "More") fails e and e.message.contains("has been closed")
    expect put_on_hold(asha) fails e and e.message.contains("has been closed")
    expect joyce.client.send(closing) fails e and e.message.contains("already been closed")
    expect grace.client.send(Server.concerns.in_conversation(asha.id))
        .map(it => (it.number, it.closed_at is none))
      == [(2, true), (1, false)]
  })
}

test "closing is refused once the concern has gained a note or a hold" {
  play(() => {
    Fund { asha, joyce, .. } = fund()
    _ = raise_on(asha)
    closing = Server.concerns.close(basis_of(joyce, asha), "Nothing in it")
    is_hold = each(true, false)
    if is_hold { put_on_hold(asha) } else { add_to(asha, "There's more") }
    expect joyce.client.send(closing) fails e
      and e.message.contains(if is_hold { "turned on the hold" } else { "added a note" })
    expect concern_of(joyce, asha).outcome is none
  })
}

test "of two coordinators who close a concern at once, one's outcome is saved and the other is told" {
  play(() => {
    Fund { asha, joyce, upendo, .. } = fund()
    _ = raise_on(asha, with_hold: true)
    (coordinators, seen) = ([joyce, upendo], basis_of(joyce, asha))
    simulate(only: [], () => {
      replies = tasks.map_index(2, i => {
        coordinators[i].client.post_call(Server.concerns.close(seen, "Outcome {i}"))
      })

      first = replies.find_where(reply => reply.status() == 200) else panic("neither was saved")
      expect replies[1 - first].contains("already been closed")
      outcome = concern_of(joyce, asha).outcome else panic("it's closed")
      expect outcome.text == "Outcome {first}" and outcome.stamp.by.id == coordinators[first].id
    })
  })
}

test "two coordinators who are each told that the mentor stays on hold don't end it between them" {
  play(() => {
    Fund { asha, neema, joyce, upendo, .. } = fund()
    for trio in [asha, neema] { _ = raise_on(trio, with_hold: true) }
    late = Server.concerns.close(basis_of(upendo, neema), "Mary stays on hold anyway")
    close_on(joyce, asha)
    expect upendo.client.send(late) fails e and e.message.contains("end the mentor's hold")
    close_on(upendo, neema)
  })
}

test "concerns with a hold come first, then other open ones, each oldest first, then the latest closed" {
  play(() => {
    Fund { mary, grace, joyce, .. } = fund()
    expect joyce.client.send(Server.concerns.open_count()) == 0
    trios =
      ["A", "B", "C", "D", "E", "F", "G"].map(name => pair_up(invited(name, :student), mary, grace))
    for i, trio in trios {
      _ = raise_on(trio, with_hold: i is 2 | 5)
      wait(1m)
    }

    put_on_hold(trios[4])
    for i in [2, 6, 1] {
      close_on(joyce, trios[i])
      wait(1m)
    }

    expect joyce.client.send(Server.concerns.list()).map(it => it.student.name)
      == ["E", "F", "A", "D", "B", "G", "C"]
    expect joyce.client.send(Server.concerns.open_count()) == 4
  })
}
