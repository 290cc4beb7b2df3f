import server/scenarios { Checkpoint, PeerResponse, checkpoint, kill, set_peer, start, wait }
import ./helpers {
  Fund, Trio, add_to, also_paired, catch_up, close_on, end_pairing, fund, hand_over, invited,
  pair_up, paired, paired_at, play, put_on_hold, raise_on, say, say_many, signed_in, whisper,
}
import ./people
import ./private_messages

with scenarios

// A mail that an earlier release left waiting is only found under its queue's name.
expect [MorningMails.name, PrivateAlerts.name, ConcernAlerts.name]
  == ["digests", "private_alerts", "concern_alerts"]

// The address and the text of each mail.
fn mail_since(since: Checkpoint) -> List<Text> {
  since.outgoing_calls("MAIL").map(
    call => "{call.text.words().list()[1]}: {call.body.lines().filter(line => not line.is_blank()).join(" / ")}"
  )
}

const alert =
  "grace@example.com: A message is waiting for you. Please read it soon. / https://app.example"

const paused_and_waiting = "grace@example.com: A message is waiting for you. Please read it soon. / Paused until you catch up: 1 / Close to pausing: 0 / https://app.example"

// The alert and a morning mail can have the same text, so this goes by the subject.
fn alerts_since(since: Checkpoint) -> Int {
  since.outgoing_calls("MAIL").count(call => call.text.contains("You have a new message"))
}

// Scenes start at noon in Tanzania, so the next morning mail is 19 hours away.
test "a chaperone is mailed each morning while a conversation has stopped or is close to it" {
  play(() => {
    full = paired()
    close_by = also_paired(full, "Neema")
    easy = also_paired(full, "Zawadi")
    say_many(full.mentor, full, 6)
    say_many(full.mentor, close_by, 4)
    say_many(full.mentor, easy, 3)
    since = checkpoint()
    wait(18h + 50m)
    expect mail_since(since).is_empty()
    wait(20m)
    expect mail_since(since) == [
      "grace@example.com: Paused until you catch up: 1 / Close to pausing: 1 / https://app.example",
    ]

    catch_up(full)
    catch_up(close_by)
    wait(24h)
    expect mail_since(since).size == 1
  })
}

// The message is 115 hours old on the fifth morning, and over a week old on the eighth.
test "one message brings a warning for three mornings before its week is up, and then each day" {
  play(() => {
    trio = paired()
    say(trio.mentor, trio, "Habari?")
    var mornings = List<Text>()
    for _ in 1..=9 {
      since = checkpoint()
      wait(24h)
      mornings.push(mail_since(since).join(" and "))
    }

    closing =
      "grace@example.com: Paused until you catch up: 0 / Close to pausing: 1 / https://app.example"
    paused =
      "grace@example.com: Paused until you catch up: 1 / Close to pausing: 0 / https://app.example"
    expect mornings == ["", "", "", "", closing, closing, closing, paused, paused]
  })
}

test "the morning mail goes to whoever is chaperone now, and goes on when the pairing ends" {
  play(() => {
    trio = paired_at(:paused_at_six)
    successor = invited("Rehema", each(:chaperone, :coordinator))
    hand_over(trio, successor.id)
    since = checkpoint()
    wait(24h)
    expect mail_since(since) == [
      "rehema@example.com: Paused until you catch up: 1 / Close to pausing: 0 / https://app.example",
    ]

    end_pairing(trio)
    wait(24h)
    expect mail_since(since)[1..] == ["rehema@example.com: {one_ended}"]

    catch_up(Trio { ..trio, chaperone: successor })
    say_many(trio.student, trio, 6)
    wait(24h * 8)
    expect mail_since(since).size == 2
  })
}

const one_ended = "Paused until you catch up: 0 / Close to pausing: 0 / Ended, with messages to review: 1 / https://app.example"

test "an ended conversation brings the mail on the mornings that it would have if it had gone on" {
  (count, first_morning) = each((1, 5), (3, 5), (5, 1))
  play(() => {
    trio = paired()
    say_many(trio.mentor, trio, count)
    end_pairing(trio)
    for morning in 1..=9 {
      since = checkpoint()
      wait(24h)
      expect mail_since(since).join(" and ")
        == if morning >= first_morning { "grace@example.com: {one_ended}" } else { "" }
    }
  })
}

test "an unread private message brings a mail each morning, even after a handover, until it's read" {
  play(() => {
    (trio, rehema) = (paired(), invited("Rehema", each(:chaperone, :coordinator)))
    wait(3h)
    monday = checkpoint()
    whisper(trio.student, trio.chaperone, "She asked for my number")
    wait(15h + 50m)
    expect mail_since(monday) == [alert]
    tuesday = checkpoint()
    wait(20m)
    expect mail_since(tuesday) == [alert] and alerts_since(tuesday) == 0

    hand_over(trio, rehema.id)
    say(trio.mentor, trio, "The mentor goes on writing")
    wednesday = checkpoint()
    wait(24h)
    expect mail_since(wednesday) == [alert]

    trio.chaperone.client.send(Server.private_messages.mark_read(trio.student.id, 1))
    thursday = checkpoint()
    wait(24h)
    expect mail_since(thursday).is_empty()
  })
}

test "a paused conversation and two students' private messages make one morning mail" {
  play(() => {
    first = paired_at(:paused_at_six)
    second = also_paired(first, "Neema")
    for trio in [first, second] { whisper(trio.student, trio.chaperone, "Hello?") }
    wait(1h)
    since = checkpoint()
    wait(24h)
    expect mail_since(since) == [paused_and_waiting]
  })
}

test "a reply that the student hasn't read brings nobody a mail" {
  play(() => {
    trio = paired()
    whisper(trio.student, trio.chaperone, "Hello?")
    trio.chaperone.client.send(Server.private_messages.mark_read(trio.student.id, 1))
    whisper(trio.chaperone, trio.student, "Asante")
    wait(1h)
    since = checkpoint()
    wait(24h)
    expect mail_since(since).is_empty()
  })
}

test "neither mail is lost if the relay is down, and the server restarts meanwhile" {
  play(() => {
    trio = paired_at(:paused_at_six)
    wait(18h + 50m)
    set_peer("smtp", :down)
    whisper(trio.student, trio.chaperone, "Hello?")
    wait(20m)
    kill()
    start([])
    since = checkpoint()
    set_peer("smtp", :ok)
    wait(3h)
    expect mail_since(since).sorted() == [paused_and_waiting, alert]
  })
}

test "a chaperone hears of a private message, even if the relay was down for four days" {
  play(() => {
    trio = paired()
    set_peer("smtp", :down)
    whisper(trio.student, trio.chaperone, "She asked for my number")
    wait(24h * 4)
    since = checkpoint()
    set_peer("smtp", :ok)
    whisper(trio.student, trio.chaperone, "Are you there?")
    wait(24h)

    // The other two are the morning mail that the outage held up, and the next morning's.
    expect mail_since(since) == [alert, alert, alert] and alerts_since(since) == 1
  })
}

type Obstacle = relay(PeerResponse) | disabled

fn set_obstacle(obstacle: Obstacle, chaperone_id: Text, is_in_the_way: Bool) {
  match obstacle {
    :relay(response) => set_peer("smtp", if is_in_the_way { response } else { :ok })
    :disabled => signed_in("admin").send(Server.people.set_disabled(chaperone_id, is_in_the_way))
  }
}

// A student's later messages send no alert while her first is unread, so that one has to arrive.
test "whatever kept it from her, and for however long, a chaperone is mailed once that's over" {
  set_time_limit(5m)
  obstacle = each(Obstacle.relay(:down), :relay(:status(451)), :relay(:status(550)), :disabled)
  days = each(1, 40)
  play(() => {
    trio = paired()
    set_obstacle(obstacle, trio.chaperone.id, true)
    whisper(trio.student, trio.chaperone, "Hello?")
    wait(24h * days)
    kill()
    start([])

    since = checkpoint()
    set_obstacle(obstacle, trio.chaperone.id, false)
    wait(24h)

    // She also gets the next morning's mail, and the last one if the relay had only put it off.
    mornings = if obstacle is :relay(:down | :status(451)) { 2 } else { 1 }
    expect mail_since(since) == List.filled(1 + mornings, Text(alert)) and alerts_since(since) == 1
  })
}

test "mails about private messages don't pile up while the relay is down" {
  play(() => {
    first = paired()
    second = also_paired(first, "Neema")
    set_peer("smtp", :down)
    for trio in [first, second] { whisper(trio.student, trio.chaperone, "Hello?") }
    wait(1h)
    since = checkpoint()
    set_peer("smtp", :ok)
    wait(1h)
    expect mail_since(since) == [alert]
  })
}

test "a run of private messages sends the chaperone one mail, which gives nothing away" {
  play(() => {
    trio = paired()
    since = checkpoint()
    for text in ["One", "Two"] { whisper(trio.student, trio.chaperone, text) }
    whisper(trio.chaperone, trio.student, "Asante")
    wait(1m)
    expect mail_since(since) == [alert]

    trio.chaperone.client.send(Server.private_messages.mark_read(trio.student.id, 3))
    whisper(trio.student, trio.chaperone, "Three")
    wait(1m)
    expect mail_since(since).size == 2
  })
}

test "the mail that's waiting for a disabled chaperone doesn't hold up another's" {
  play(() => {
    (stuck, other) = (paired("Neema", "Ann", "Halima"), paired())
    set_obstacle(:disabled, stuck.chaperone.id, true)
    whisper(stuck.student, stuck.chaperone, "Hello?")
    wait(24h)
    since = checkpoint()
    whisper(other.student, other.chaperone, "Hello?")
    wait(5s)
    expect mail_since(since) == [alert]
  })
}

test "a chaperone who has been disabled gets no mail" {
  play(() => {
    trio = paired()
    signed_in("admin").send(Server.people.set_disabled(trio.chaperone.id, true))
    since = checkpoint()
    say_many(trio.mentor, trio, 6)
    whisper(trio.student, trio.chaperone, "Hello?")
    wait(24h)
    expect mail_since(since).is_empty()
  })
}

// ## Concerns

const raised = "A chaperone has raised a concern, or put a mentor on hold. Please read it soon. / https://app.example"
const still_open = "A concern is open, and is waiting for a coordinator's decision."

fn to_each_coordinator(text: Str) -> List<Text> {
  ["admin", "joyce", "upendo"].map(login => "{login}@example.com: {text}")
}

test "each coordinator who can sign in is mailed of a concern, and again of a later hold" {
  play(() => {
    (Fund { asha, neema, .. }, office) = (fund(), signed_in("admin"))
    office.send(Server.people.set_disabled(invited("Left", :coordinator).id, true))
    office.send(Server.people.invite("Invited", "invited@example.com", :coordinator))
    wait(1m)
    steps = ["raise", "note", "hold", "hold", "raise with a hold"]
    for i, step in steps {
      since = checkpoint()
      match step {
        "raise" => _ = raise_on(asha)
        "note" => add_to(asha, "More")
        "hold" => put_on_hold(asha)
        else => _ = raise_on(neema, with_hold: true)
      }

      wait(1m)
      expected = if i is 0 | 2 | 4 { to_each_coordinator(raised) } else { [] }
      expect mail_since(since).sorted() == expected
    }

    morning = checkpoint()
    wait(24h)
    expect mail_since(morning).sorted() == to_each_coordinator("{still_open} / https://app.example")
  })
}

test "a coordinator gets one morning mail while a concern is open, which says both things" {
  play(() => {
    Fund { asha, joyce, .. } = fund()
    paused = pair_up(invited("Zawadi", :student), invited("Ann", :mentor), joyce)
    say_many(paused.mentor, paused, 6)
    wait(3h)
    _ = raise_on(asha)
    wait(15h + 50m)
    tuesday = checkpoint()
    wait(20m)
    figures = "Paused until you catch up: 1 / Close to pausing: 0 / https://app.example"
    expect mail_since(tuesday).sorted() == [
      "admin@example.com: {still_open} / https://app.example",
      "joyce@example.com: {still_open} / {figures}",
      "upendo@example.com: {still_open} / https://app.example",
    ]

    wait(5h)
    wednesday = checkpoint()
    close_on(joyce, asha)
    wait(24h)
    expect mail_since(wednesday) == ["joyce@example.com: {figures}"]
  })
}

// The address and the subject of each mail.
fn subjects_since(since: Checkpoint) -> List<Text> {
  since.outgoing_calls("MAIL").map(call => "{call.header("To")}: {call.header("Subject")}").sorted()
}

test "each mail has its own subject, and a coordinator's morning mail can have every part" {
  play(() => {
    joyce = invited("Joyce", :coordinator)
    asha = pair_up(invited("Asha", :student), invited("Mary", :mentor), joyce)
    (neema, zawadi) = (also_paired(asha, "Neema"), also_paired(asha, "Zawadi"))
    for (trio, count) in [(asha, 6), (neema, 4), (zawadi, 4)] { say_many(trio.mentor, trio, count) }
    end_pairing(zawadi)

    confided = checkpoint()
    whisper(asha.student, joyce, "Hello?")
    wait(1m)
    expect subjects_since(confided) == ["joyce@example.com: You have a new message"]

    concerned = checkpoint()
    _ = raise_on(asha)
    wait(18h + 50m)
    expect subjects_since(concerned) == [
      "admin@example.com: A concern needs your attention",
      "joyce@example.com: A concern needs your attention",
    ]

    morning = checkpoint()
    wait(20m)
    expect subjects_since(morning) == [
      "admin@example.com: A concern is waiting for you",
      "joyce@example.com: Your conversations are waiting for you",
    ]
    expect morning.outgoing_calls("MAIL joyce@example.com")[0].body.lines() == [
      "A concern is open, and is waiting for a coordinator's decision.",
      "",
      "A message is waiting for you. Please read it soon.",
      "",
      "Paused until you catch up: 1",
      "Close to pausing: 1",
      "Ended, with messages to review: 1",
      "",
      "https://app.example",
    ]
  })
}

test "a hold makes no difference to a chaperone's morning mail" {
  play(() => {
    Fund { asha, mary, .. } = fund()
    say_many(mary, asha, 6)
    _ = raise_on(asha, with_hold: true)
    since = checkpoint()
    wait(24h)
    expect mail_since(since).filter(mail => mail.starts_with("grace") or mail.starts_with("halima"))
      == [
        "grace@example.com: Paused until you catch up: 1 / Close to pausing: 0 / https://app.example",
      ]
  })
}

test "the mail about concerns outlasts an outage and a restart, and several go as one" {
  set_time_limit(3m)
  (response, hours) = (each(PeerResponse.down, :status(550)), each(1, 24 * 5))
  play(() => {
    Fund { asha, neema, .. } = fund()
    set_peer("smtp", response)
    for trio in [asha, neema] { _ = raise_on(trio) }
    put_on_hold(asha)
    wait(1h * hours)
    kill()
    start([])
    since = checkpoint()
    set_peer("smtp", :ok)
    wait(1h)
    expect mail_since(since).filter(mail => mail.ends_with(raised)).sorted()
      == to_each_coordinator(raised)
  })
}
