// What the scenes share. A scene runs the real main and the real page, on a simulated network, disk
// and clock.
import calls { ExportCall, Seen }
import test_tabs { BrowserTab, TabStorageArea }
import server/scenarios {
  Checkpoint, TestClient, anonymous, as_user, becomes_true, checkpoint, last_as_reply, wait,
}
import ../share/roles { Role }
import ./account
import ./concerns { Attached, Basis, Details, NoteText }
import ./conversations { MessageText, Transcript }
import ./main
import ./pairs { Assignment }
import ./people { Name }
import ./private_messages { PrivateTranscript }
import ./reset
import ./reviews { Receipts }

// Starts the server and runs a scene. Put any settings that the server needs here, as in "LIMIT=5".
pub fn play(scene: fn()) {
  settings: [Str] = [
    "ADMIN_EMAIL=admin@example.com",
    "ADMIN_PASSWORD=a-password",
    "SMTP={scenarios.mail_relay_address("smtp")}",
    "MAIL_FROM=app@example.com",
    "SITE_URL=https://app.example",
  ]

  scenarios.run(main.main, settings: settings, scene)
}

// ## People

// A name has the same role in every test, so that a line shows who may do what. Asha, Mary and
// Grace are the usual three. A test that tries several roles calls that person Rehema or Sam.
fn may_play(name: Str, role: Role) -> Bool {
  match name {
    "Asha" | "Neema" | "Zawadi" => role is :student
    "Mary" | "Ann" => role is :mentor
    "Grace" | "Halima" => role is :chaperone
    "Joyce" | "Upendo" => role is :coordinator
    "Rehema" => role is :chaperone | :coordinator
    else => true
  }
}

pub data Someone { id: Text, client: TestClient }

// Returns someone who has been invited, and has signed in. Their address is from their first name.
pub fn invited(name: Name, role: Role) -> Someone {
  expect may_play(name, role)
  invited_at(name.cut(' ').0.lower_ascii(), name, role)
}

pub fn invited_at(login: Str, name: Name, role: Role) -> Someone {
  (office, since, email) = (signed_in("admin"), checkpoint(), "{login}@example.com")
  office.send(Server.people.invite(name, email, role))
  anonymous().send(Server.reset.set_password(mailed_code(login, since), "a-password"))
  account =
    office.send(Server.people.list()).first_where(it => it.email == email) else panic("not listed")
  Someone { id: account.id, client: signed_in(login) }
}

pub fn id_of(office: TestClient, name: Str) -> Text {
  everyone = office.send(Server.people.list())
  copy (everyone.first_where(it => it.name == name) else panic("not listed")).id
}

// Returns the code in the newest mail to them, which starts with that or with a link that ends in
// it.
pub fn mailed_code(name: Str, since: Checkpoint) -> Text {
  to_them: Text = "MAIL {name.lower_ascii()}@example.com"
  expect becomes_true(20s, () => not since.outgoing_calls(to_them).is_empty())
  line = copy last_as_reply(since.outgoing_calls(to_them)).body.lines()[0]
  Text(line.cut('#').1 else line)
}

// The settings in `play` add a coordinator, who is `signed_in("admin")`.
pub fn signed_in(name: Str) -> TestClient {
  signing_in = Server.account.sign_in("{name}@example.com", "a-password")
  as_user(name).with_login(anonymous().post_call(signing_in))
}

pub fn sign_in_by_form(tab: BrowserTab, name: Str, password: Str) {
  tab.type("Email", "{name}@example.com")
  tab.type("Password", password)
  tab.click("Sign in")
}

// ## Pairs

// A conversation's id, and its people.
pub data Trio { id: Text, student: Someone, mentor: Someone, chaperone: Someone }

pub fn paired(student: Name = "Asha", mentor: Name = "Mary", chaperone: Name = "Grace") -> Trio {
  pair_up(invited(student, :student), invited(mentor, :mentor), invited(chaperone, :chaperone))
}

pub fn pair_up(student: Someone, mentor: Someone, chaperone: Someone) -> Trio {
  id = signed_in("admin").send(Server.pairs.add(student.id, mentor.id, chaperone.id))
  Trio { id, student, mentor, chaperone }
}

// What a coordinator's screen would show now.
pub fn assignment(trio: Trio) -> Seen<Assignment> {
  listed = signed_in("admin").send(Server.pairs.list())
  Seen.of((listed.first_where(pair => pair.id == trio.id) else panic("not listed")).assignment)
}

// These two only make the call, for a test to send later, or as someone who should be refused.
pub fn handover_call(trio: Trio, chaperone_id: Text) -> ExportCall<()> {
  Server.pairs.hand_over(assignment(trio), chaperone_id)
}

pub fn ending_call(trio: Trio) -> ExportCall<()> { Server.pairs.end(assignment(trio)) }

// The first coordinator does these two, unless `by` names another.
pub fn hand_over(trio: Trio, chaperone_id: Text, by: Someone? = none) {
  (by?.client else signed_in("admin")).send(handover_call(trio, chaperone_id))
}

pub fn end_pairing(trio: Trio, by: Someone? = none) {
  (by?.client else signed_in("admin")).send(ending_call(trio))
}

// The ways that a conversation can stand, for tests that try each.
pub type Stage = going | paused_at_six | paused_after_a_week | handed_over | ended

// Returns a new conversation that has reached this stage, with the chaperone that it has now.
pub fn paired_at(stage: Stage) -> Trio {
  trio = paired()
  say_many(trio.mentor, trio, if stage is :paused_at_six { 6 } else { 1 })
  match stage {
    :going | :paused_at_six => {}
    :paused_after_a_week => wait(169h)
    :handed_over => {
      halima = invited("Halima", :chaperone)
      hand_over(trio, halima.id)
      return Trio { ..trio, chaperone: halima }
    }
    :ended => end_pairing(trio)
  }

  trio
}

// Pairs a new student with the same mentor and chaperone.
pub fn also_paired(first: Trio, student: Name) -> Trio {
  pair_up(invited(student, :student), first.mentor, first.chaperone)
}

// Mary mentors six students. The order that they were paired in, the number of unreviewed messages
// and their age would each give a different list from the right one. Times left are rounded down.
pub fn busy_week() -> Trio {
  quiet = paired("Quiet")
  (chatty, four, aging) =
    (also_paired(quiet, "Chatty"), also_paired(quiet, "Four"), also_paired(quiet, "Aging"))
  (full, stale) = (also_paired(quiet, "Full"), also_paired(quiet, "Stale"))
  say_many(quiet.mentor, quiet, 1)
  catch_up(quiet)
  say_many(stale.mentor, stale, 1)
  say_many(chatty.student, chatty, 9)
  wait(48h)
  say_many(aging.mentor, aging, 1)
  wait(121h)
  say_many(full.mentor, full, 6)
  say_many(four.mentor, four, 4)
  quiet
}

// Mary mentors Asha, whose chaperone is Grace, and Neema, whose chaperone is Halima.
pub data Fund {
  asha: Trio,
  neema: Trio,
  mary: Someone,
  grace: Someone,
  halima: Someone,
  joyce: Someone,
  upendo: Someone,
}

pub fn fund() -> Fund {
  asha = paired()
  neema = pair_up(invited("Neema", :student), asha.mentor, invited("Halima", :chaperone))
  Fund {
    asha,
    neema,
    mary: asha.mentor,
    grace: asha.chaperone,
    halima: neema.chaperone,
    joyce: invited("Joyce", :coordinator),
    upendo: invited("Upendo", :coordinator),
  }
}

// ## Conversations

pub fn say(who: Someone, trio: Trio, text: MessageText) {
  who.client.send(Server.conversations.send(trio.id, text))
}

// Has someone send "1", "2" and so on.
pub fn say_many(who: Someone, trio: Trio, count: Int) {
  for number in 1..=count { say(who, trio, "{number}") }
}

// As many characters as a message may have, and as many bytes as each can take.
pub const longest_text: MessageText = "🌍".repeat(2_000)

pub fn transcript(who: Someone, trio: Trio, start: Int? = none) -> Transcript {
  who.client.send(Server.conversations.open(trio.id, start))
}

pub fn open_conversation(who: Someone, trio: Trio) -> BrowserTab {
  who.client.open_tab("/conversations/{trio.id}")
}

// The receipts that the chaperone's screen would have.
pub fn on_screen(trio: Trio, start: Int? = none) -> List<Text> {
  transcript(trio.chaperone, trio, start).entries.filter_map(entry => entry.receipt)
}

pub fn review(trio: Trio, receipts: Receipts) {
  trio.chaperone.client.send(Server.reviews.mark(trio.id, receipts))
}

pub fn catch_up(trio: Trio) {
  while not on_screen(trio).is_empty() { review(trio, on_screen(trio)) }
}

// ## Private threads

pub fn whisper(from: Someone, to: Someone, text: MessageText) {
  from.client.send(Server.private_messages.send(to.id, text))
}

pub fn thread_of(reader: Someone, other: Someone) -> PrivateTranscript {
  reader.client.send(Server.private_messages.open(other.id, none))
}

pub fn threads_of(reader: Someone) -> List<Text> {
  reader.client.send(Server.private_messages.list()).map(it => "{it.name} {it.unread}")
}

pub fn has_stored(tab: BrowserTab, text: Str) -> Bool {
  TabStorageArea.all.any(area => {
    tab.stored_keys(area).any(key => tab.stored(area, key)?.contains(text) == true)
  })
}

// ## Concerns

// Has the conversation's chaperone raise a concern, and returns its number.
pub fn raise_on(trio: Trio, attached: Attached = [], with_hold: Bool = false) -> Int {
  trio.chaperone.client.send(Server.concerns.raise(trio.id, "Please look", attached, with_hold))
}

pub fn concern_of(reader: Someone, trio: Trio, number: Int = 1) -> Details {
  reader.client.send(Server.concerns.open(trio.id, number))
}

pub fn add_to(trio: Trio, text: NoteText, attached: Attached = [], number: Int = 1) {
  trio.chaperone.client.send(Server.concerns.add_note(trio.id, number, text, attached))
}

pub fn put_on_hold(trio: Trio, number: Int = 1) {
  trio.chaperone.client.send(Server.concerns.turn_on_hold(trio.id, number))
}

// What a coordinator's screen would show now.
pub fn basis_of(coordinator: Someone, trio: Trio, number: Int = 1) -> Seen<Basis> {
  Seen.of(concern_of(coordinator, trio, number).deciding?.basis else panic("she's a coordinator"))
}

pub fn close_on(coordinator: Someone, trio: Trio, number: Int = 1) {
  coordinator.client.send(Server.concerns.close(basis_of(coordinator, trio, number), "Dealt with"))
}
