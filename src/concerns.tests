import json
import server/scenarios
import ./conversations { longest_text, say, say_many, transcript }
import ./main { play }
import ./pairs { Trio, assignment, pair_up, paired }
import ./people { Someone, invited }
import ./private_messages { whisper }
import ./account { signed_in }

with scenarios

// Mary mentors Asha, whose chaperone is Grace, and Neema, whose chaperone is Halima.
pub data Fund {
  asha: Trio,
  neema: Trio,
  mary: Someone,
  grace: Someone,
  halima: Someone,
  joyce: Someone,
  upendo: Someone,
}

pub fn fund() -> Fund {
  asha = paired("Asha", "Mary", "Grace")
  neema = pair_up(invited("Neema", :student), asha.mentor, invited("Halima", :chaperone))
  Fund {
    asha,
    neema,
    mary: asha.mentor,
    grace: asha.chaperone,
    halima: neema.chaperone,
    joyce: invited("Joyce", :coordinator),
    upendo: invited("Upendo", :coordinator),
  }
}

// Has the conversation's chaperone raise a concern, and returns its number.
pub fn raise_on(trio: Trio, attached: Attached = [], with_hold: Bool = false) -> Int {
  trio.chaperone.client.send(Server.concerns.raise(trio.id, "Please look", attached, with_hold))
}

pub fn concern_of(reader: Someone, trio: Trio, number: Int = 1) -> Details {
  reader.client.send(Server.concerns.open(trio.id, number))
}

pub fn add_to(trio: Trio, text: NoteText, attached: Attached = [], number: Int = 1) {
  trio.chaperone.client.send(Server.concerns.add_note(trio.id, number, text, attached))
}

pub fn put_on_hold(trio: Trio, number: Int = 1) {
  trio.chaperone.client.send(Server.concerns.turn_on_hold(trio.id, number))
}

fn quotes(reader: Someone, trio: Trio, position: Int) -> List<Text> {
  reader.client.send(Server.concerns.attached(trio.id, 1, position))
    .map(it => "{it.stamp.by.name}: {it.text}")
}

test "a coordinator reads the notes and what's attached to each, which stays unreviewed" {
  play(() => {
    Fund { asha, mary, joyce, .. } = fund()
    say_many(mary, asha, 3)
    say(asha.student, asha, "No")
    expect raise_on(asha, attached: [3]) == 1
    add_to(asha, "And her answer", attached: [4, 3, 4])
    expect concern_of(joyce, asha).notes.map(it => "{it.stamp.by.name}: {it.text}")
      == ["Grace: Please look", "Grace: And her answer"]
    expect quotes(joyce, asha, 1) == ["Mary: 3"]
      and quotes(joyce, asha, 2) == ["Mary: 3", "Asha: No"]
    expect transcript(joyce, asha) fails e and e.kind is :not_found
    expect transcript(mary, asha).progress.unreviewed == 4
  })
}

test "nobody else sees a concern, and only the chaperone raises one or adds to it" {
  play(() => {
    Fund { asha, mary, halima, joyce, .. } = fund()
    others = [asha.student, mary, halima, joyce]
    for other in others {
      expect raise_on(Trio { ..asha, chaperone: other }) fails e and e.kind is :not_found
    }

    expect raise_on(asha) == 1
    for other in others {
      expect add_to(Trio { ..asha, chaperone: other }, "More") fails e and e.kind is :not_found
      expect put_on_hold(Trio { ..asha, chaperone: other }) fails e and e.kind is :not_found
      expect other.client.send(Server.concerns.in_conversation(asha.id)) fails e
        and e.kind is :not_found
    }

    for outsider in others[..3] {
      expect concern_of(outsider, asha) fails e and e.kind is :not_found
      expect quotes(outsider, asha, 1) fails e and e.kind is :not_found
    }

    expect raise_on(asha) fails e and e.message.contains("already has an open concern")
    seen = concern_of(joyce, asha)
    expect seen.notes.size == 1 and seen.summary.hold is none and not seen.may_add
  })
}

test "a note that's blank or too long, or has too many messages or another's, saves nothing" {
  play(() => {
    Fund { asha, neema, grace, .. } = fund()
    say_many(asha.student, asha, 21)
    say_many(neema.student, neema, 22)
    for _ in 0..22 { whisper(asha.student, grace, "A secret") }
    twenty = List.filled_by(20, i => Int(i) + 1)
    unfit: List<(Text, List<Int>)> = [
      (" \n", []),
      ("x".repeat(2_001), []),
      ("Look", twenty + [21]),
      ("Look", [1, 22]),
      ("Look", [0]),
    ]

    // These are sent as JSON, since most don't fit the types that a page would use.
    for call in ["raise", "add_note"] {
      path: Text = "/_calls/concerns/{call}"
      for (text, attached) in unfit {
        expect grace.client.post(path, note_json(call, asha, text, attached)).status() == 400
      }

      expect grace.client.post(path, note_json(call, asha, longest_text, twenty)).status() == 200
    }

    expect concern_of(grace, asha).notes.map(it => it.text) == [longest_text, longest_text]
  })
}

fn note_json(call: Str, trio: Trio, text: Text, attached: List<Int>) -> Text {
  if call == "raise" {
    json.fill(`{"id": ?, "text": ?, "attached": ?, "with_hold": true}`, trio.id, text, attached)
  } else {
    json.fill(`{"id": ?, "text": ?, "attached": ?, "number": 1}`, trio.id, text, attached)
  }
}

test "a concern with 100 notes refuses another, but its hold can still be turned on" {
  play(() => {
    Fund { asha, grace, .. } = fund()
    _ = raise_on(asha)
    for position in 2..=100 { add_to(asha, "{position}") }
    expect add_to(asha, "101") fails e and e.message == "A concern can't have more than 100 notes."
    put_on_hold(asha)
    seen = concern_of(grace, asha)
    expect seen.notes.size == 100 and seen.summary.hold?.by.name == "Grace"
  })
}

test "a concern can be raised after an ending, and passes to the new chaperone with its hold" {
  play(() => {
    Fund { asha, grace, halima, joyce, .. } = fund()
    joyce.client.send(Server.pairs.end(assignment(asha)))
    _ = raise_on(asha, with_hold: true)
    joyce.client.send(Server.pairs.hand_over(assignment(asha), halima.id))
    expect concern_of(grace, asha) fails e and e.kind is :not_found
    expect add_to(asha, "More") fails e and e.kind is :not_found

    handed_over = Trio { ..asha, chaperone: halima }
    add_to(handed_over, "I've taken this on")
    put_on_hold(handed_over)
    seen = concern_of(halima, asha)
    expect seen.summary.chaperone.name == "Halima" and seen.summary.hold?.by.name == "Grace"
    expect seen.notes.map(it => it.stamp.by.name) == ["Grace", "Halima"] and seen.may_add
  })
}
