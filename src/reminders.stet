// Mail that brings a chaperone back before a conversation stops, or when a student has confided in
// her, and that tells the coordinators of a concern. An inbox may be shared or read by others, so
// it names nobody and quotes nothing.
import error
import smtp
import tzdata
import server/backend { Tx }
import server/jobs
import server/mail
import server/members { Members }
import ./access
import ./mail_settings
import ./state { database, ConcernKey, MessageKey, State }

// A conversation is close to stopping with this much headroom, which is two messages' worth.
const low_headroom = 56h

const message_waiting = "A message is waiting for you. Please read it soon."
const concern_waiting = "A concern is open, and is waiting for a coordinator's decision."

// ## The queues
// A job in any of them holds the id of the person to mail. Their names, and the daily job's, are
// saved with whatever is waiting, so the morning mail's two still say "digests".

data MorningMails {}
data PrivateAlerts {}
data ConcernAlerts {}

MorningMails is jobs.Queue { name = "digests" }
PrivateAlerts is jobs.Queue { name = "private_alerts" }
ConcernAlerts is jobs.Queue { name = "concern_alerts" }

pub fn add_jobs(edit router: backend.Router) {
  router.background(() => {
    tanzania = tzdata.load("Africa/Dar_es_Salaam") else panic("that zone is built in")
    jobs.daily(database, "queue_digests", tanzania, queue_morning_mails, hour: 7)
  })

  router.background(() => {
    MorningMails {}.run_calls(database, :one_peer, job => send_morning_mail(job.value))
  })

  router.background(() => run_alerts(PrivateAlerts {}, send_private_alert))
  router.background(() => run_alerts(ConcernAlerts {}, send_concern_alert))
}

// An alert is never given up, since no other may follow it. A student's later messages send none
// while her first is unread.
fn run_alerts<Q: jobs.Queue of Text>(queue: Q, send_to: concurrent fn(Text) fails error.Error) {
  keep_trying = jobs.Options { give_up: :not_ever }
  queue.run_calls(database, :one_peer, job => send_to(job.value), options: keep_trying)
}

// One person's jobs in a queue are all alike, so the new one replaces any that's still waiting.
fn replace_job<Q: jobs.Queue of Text>(queue: Q, edit tx: Tx, person_id: Text) {
  queue.remove_for(edit tx, person_id)
  queue.add(edit tx, person_id, person_id)
}

// ## The morning mail

fn queue_morning_mails(edit db: State, edit tx: Tx) {
  for (id, person) in db.people.all().to_list() {
    if person.role.may_chaperone()
        and morning_mail(db, id, can_sign_in(tx.members, id), tx.now) is not none {
      replace_job(MorningMails {}, edit tx, id)
    }
  }
}

fn send_morning_mail(id: Text) {
  letter =
    morning_mail(database.state(), id, can_sign_in(database.members(), id), Clock.now()) else return
  send(id, letter.subject, letter.text)
}

data Letter { subject: Text, text: Text }

// A coordinator who is also a chaperone gets one mail, which says both things.
fn morning_mail(db: State, id: Text, may_sign_in: Bool, now: Moment) -> Letter? {
  spec is_due = may_sign_in
    and db.people.row(id)?.role == :coordinator
    and any key: ConcernKey { db.is_open(key) }
  claim (result is not none) == (is_due or chaperones_part(db, id, now) is not none)

  as_chaperone = chaperones_part(db, id, now)
  has_concern = may_sign_in and access.is_coordinator(db, id) and db.open_concern_count() > 0
  text = as_chaperone else {
    return if has_concern {
      Letter { subject: "A concern is waiting for you", text: concern_waiting }
    } else {
      none
    }
  }

  Letter {
    subject: "Your conversations are waiting for you",
    text: if has_concern { "{concern_waiting}\n\n{text}" } else { text },
  }
}

// What the morning mail says to her as a chaperone, or none if she's keeping up.
fn chaperones_part(db: State, chaperone_id: Text, now: Moment) -> Text? {
  // She's warned of every conversation that's falling behind and every private message that's
  // unread, and only of her own.
  claim every id: Text {
    if db.conversations.row(id)?.chaperone_id == chaperone_id and is_behind(db, id, now) {
      result is not none
    }
  }

  claim if db.has_unread_from_student(chaperone_id) { result is not none }
  claim if result is not none and not db.has_unread_from_student(chaperone_id) {
    any id: Text {
      db.conversations.row(id)?.chaperone_id == chaperone_id and is_behind(db, id, now)
    }
  }

  backlogs = backlog_figures(db, chaperone_id, now)
  if not db.is_private_message_waiting(chaperone_id) { return backlogs }
  if backlogs is some(figures) { "{message_waiting}\n\n{figures}" } else { message_waiting }
}

fn backlog_figures(db: State, chaperone_id: Text, now: Moment) -> Text? {
  ids = db.conversations.all_with_key(it => it.person, chaperone_id).keys()
  behind = ids.filter(id => {
    db.conversations.get(id)?.chaperone_id == chaperone_id
      and db.backlog(id).headroom(now) <= low_headroom
  })

  if behind.is_empty() { return none }

  going = behind.filter(id => db.conversations.get(id)?.is_ended == false)
  paused = going.count(id => db.backlog(id).pause(now) is not none)
  figures = "Paused until you catch up: {paused}\nClose to pausing: {going.size - paused}"
  ended = behind.size - going.size
  if ended == 0 { figures } else { "{figures}\nEnded, with messages to review: {ended}" }
}

// Four of the mentor's messages are unreviewed, or one is within 56 hours of its week.
spec fn is_behind(db: State, id: Text, now: Moment) -> Bool {
  waiting = db.waiting_messages(id)
  waiting.size() >= 4 or any key: MessageKey {
    waiting.get(key) is some(message) and now - message.sent_at >= 24h * 7 - 56h
  }
}

// ## The two alerts

pub fn alert_chaperone(edit tx: Tx, chaperone_id: Text) {
  replace_job(PrivateAlerts {}, edit tx, chaperone_id)
}

fn send_private_alert(chaperone_id: Text) {
  if database.members().get(chaperone_id)?.disabled == true { fail jobs.again_in(10m) }
  send(chaperone_id, "You have a new message", message_waiting)
}

pub fn alert_coordinators(db: State, edit tx: Tx) {
  coordinators = db.people.all().to_list().filter(((_, person)) => person.role is :coordinator)
  for (id, _) in coordinators { replace_job(ConcernAlerts {}, edit tx, id) }
}

fn send_concern_alert(coordinator_id: Text) {
  if not can_sign_in(database.members(), coordinator_id) { return }
  text = "A chaperone has raised a concern, or put a mentor on hold. Please read it soon."
  send(coordinator_id, "A concern needs your attention", text)
}

// ## Sending

// An invitation's address may have been mistyped, so it isn't told of concerns until it's accepted.
fn can_sign_in(accounts: Members, id: Str) -> Bool {
  accounts.get(id) is some(member) and not member.disabled and not member.invited
}

fn send(id: Str, subject: Str, text: Str) {
  member = database.members().get(id) else return
  if member.disabled { return }
  address =
    smtp.Address.parse_international(member.name) else fail jobs.give_up(error.other("bad address"))
  mailer = mail_settings.mailer()
  message = smtp.Mail {
    sender: smtp.Mailbox { name: "Sambamba", address: mailer.sender },
    to: [smtp.Mailbox { name: "", address }],
    subject,
    text: "{text}\n\n{mail_settings.site_url()}\n",
  }

  jobs.require_sent(mail.try_send_smtp(mailer.relay, "", message))
}
