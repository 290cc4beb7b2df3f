import server/scenarios { Checkpoint, checkpoint, wait }
import ./account { signed_in }
import ./conversations { say, say_many }
import ./main { play }
import ./pairs { pair_up, paired }
import ./people { invited }
import ./private_messages { whisper }
import ./reviews { catch_up }

with scenarios

// The address and the text of each mail.
fn mail_since(since: Checkpoint) -> List<Text> {
  since.outgoing_calls("MAIL").map(
    call => "{call.text.words().list()[1]}: {call.body.lines().filter(line => not line.is_blank()).join(" / ")}"
  )
}

// Scenes start at noon in Tanzania, so the next digest is 19 hours away.
test "a chaperone is mailed each morning while a conversation has stopped or is close to it" {
  play(() => {
    full = paired()
    close_by = pair_up(invited("Neema", :student), full.mentor, full.chaperone)
    easy = pair_up(invited("Upendo", :student), full.mentor, full.chaperone)
    say_many(full.mentor, full, 6)
    say_many(full.mentor, close_by, 4)
    say_many(full.mentor, easy, 3)
    since = checkpoint()
    wait(18h + 50m)
    expect mail_since(since).is_empty()
    wait(20m)
    expect mail_since(since) == [
      "rehema@example.com: Paused until you catch up: 1 / Close to pausing: 1 / https://app.example",
    ]

    catch_up(full)
    catch_up(close_by)
    wait(24h)
    expect mail_since(since).size == 1
  })
}

test "a run of private messages sends the chaperone one mail, which gives nothing away" {
  play(() => {
    trio = paired()
    since = checkpoint()
    for text in ["One", "Two"] { whisper(trio.student, trio.chaperone, text) }
    whisper(trio.chaperone, trio.student, "Asante")
    wait(1m)
    expect mail_since(since) == [
      "rehema@example.com: A message is waiting for you. Please read it soon. / https://app.example",
    ]

    trio.chaperone.client.send(Server.private_messages.mark_read(trio.student.id, 3))
    whisper(trio.student, trio.chaperone, "Three")
    wait(1m)
    expect mail_since(since).size == 2
  })
}

test "a chaperone who has been disabled gets no mail" {
  play(() => {
    trio = paired()
    signed_in("admin").send(Server.people.set_disabled(trio.chaperone.id, true))
    since = checkpoint()
    say_many(trio.mentor, trio, 6)
    whisper(trio.student, trio.chaperone, "Hello?")
    wait(24h)
    expect mail_since(since).is_empty()
  })
}
