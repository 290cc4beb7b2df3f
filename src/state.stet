// What the server saves. Rows are held in memory, and each change is synced to a log on disk before
// the reply is sent. rules.stet has the rules that every change follows.
part concern_records
part private_threads
part rules
part turns

import time
import server/backend { User }
import server/members
import server/saved_state { Tx }
import server/store
import ../share/limits {
  daily_allowance, max_attached, max_notes, max_unreviewed, max_wait, slowed_gap,
}
import ./pace { Backlog }
import ../share/roles { Role, coordinator_rank }

// A form shows the message that follows each `where`.
pub type Name = Text
  where not it.is_blank() and it.char_count() <= 60, "Enter a name of up to 60 characters."

pub type MessageText = Text
  where not it.is_blank() and it.char_count() <= 2_000, "Write a message of up to 2,000 characters."

// Only coordinators see an email address, so nobody can be reached away from the chaperone.
pub data Person { name: Name, role: Role, is_disabled: Bool = false }

// Once it has ended, the mentor is shut out. The student and the chaperone keep it.
pub data Conversation {
  student_id: Text,
  mentor_id: Text,
  chaperone_id: Text,
  is_ended: Bool = false,
}

// The part that someone has in a conversation. The office only announces a coordinator's changes.
pub type Voice = student | mentor | chaperone | office

pub fn Conversation.voice_of(self, person_id: Str) -> Voice? {
  // The rules and the access checks both call this, so only its claims would notice a slip.
  claim (result == :mentor) == (person_id == @mentor_id and not @is_ended)
  claim if result == :student { person_id == @student_id }
  claim if result == :chaperone { person_id == @chaperone_id }
  claim if person_id == @student_id and person_id != @mentor_id { result == :student }
  claim result != :office

  if person_id == @mentor_id {
    return if @is_ended { none } else { :mentor }
  }

  if person_id == @student_id { return :student }
  if person_id == @chaperone_id { return :chaperone }
  none
}

pub data ConversationIndexes { person: store.Index<Text>, pair: store.Index<(Text, Text)> }

pub ConversationIndexes is store.Indexes<Text, Conversation> {
  fn add_keys(edit self, _id: Text, conversation: Conversation) {
    @person.add(conversation.student_id)
    @person.add(conversation.mentor_id)
    @person.add(conversation.chaperone_id)

    // A second conversation with the same student would double the mentor's limit.
    if not conversation.is_ended {
      @pair.add_unique((conversation.student_id, conversation.mentor_id))
    }
  }
}

pub data Review { chaperone_id: Text, at: Moment }

pub data Message {
  author_id: Text,
  voice: Voice,
  text: MessageText,
  sent_at: Moment,

  // A review names a message by this. It can't be guessed, and only goes to the chaperone along
  // with the text, so she can't review a message that never reached her screen.
  receipt: Text,
  review: Review? = none,
}

pub fn Message.needs_review(self) -> Bool {
  claim if @voice is :mentor | :student { result == (@review is none) } else { not result }

  @voice is :student | :mentor and @review is none
}

// A chaperone's id, and when she wrote a message or reviewed one.
pub type Work = (Text, Moment)

// An announcement is in the office's voice, so it's nobody's work, even if its author chaperones.
fn Message.work(self) -> Work? {
  if @voice is :chaperone { return (@author_id, @sent_at) }
  review = try @review
  (review.chaperone_id, review.at)
}

// A conversation's id, and the message's number in it, from 1.
pub type MessageKey = (Text, Int)

// A person's id, and a date in Tanzania, which is three hours ahead of UTC all year.
pub type WritersDay = (Text, time.Date)

fn writers_day(person_id: Text, at: Moment) -> WritersDay { (person_id, time.date(at + 3h)) }

// The first two go by conversation. `waiting` has just the mentor's share of `unreviewed`.
pub data MessageIndexes {
  unreviewed: store.Index<Text>,
  waiting: store.Index<Text>,
  written: store.Index<WritersDay>,
  sent: store.Index<Moment>,
  work: store.Index<Work>,
}

pub MessageIndexes is store.Indexes<MessageKey, Message> {
  fn add_keys(edit self, key: MessageKey, message: Message) {
    // The rules and the code both go by these indexes, so only these claims would notice a slip.
    claim every id: Text {
      is_new = id == key.0 and message.review is none
      @waiting.has(id) == ((old @waiting).has(id) or (is_new and message.voice is :mentor))
    }

    claim every id: Text {
      is_new = id == key.0 and message.review is none
      @unreviewed.has(id)
        == ((old @unreviewed).has(id) or (is_new and message.voice is :mentor | :student))
    }

    claim every day: WritersDay {
      is_new = day == (message.author_id, time.date(message.sent_at + 3h))
      @written.has(day) == ((old @written).has(day) or is_new)
    }

    @written.add(writers_day(message.author_id, message.sent_at))
    @sent.add(message.sent_at)
    if message.work() is some(work) { @work.add(work) }
    if not message.needs_review() { return }
    @unreviewed.add(key.0)
    if message.voice is :mentor { @waiting.add(key.0) }
  }
}

pub type State {
  pub people: store.Table<Text, Person> = store.Table(),  // by account id
  pub conversations: store.Table<Text, Conversation, store.InMemory, ConversationIndexes> =
    store.Table(),

  // Only `add_message` and `set_review` change this.
  pub readonly messages: store.Table<MessageKey, Message, store.InMemory, MessageIndexes> =
    store.Table(),

  // The number of the last message that a student or a mentor was shown, by conversation and
  // person.
  pub bookmarks: store.Table<(Text, Text), Int> = store.Table(),

  pub concerns: store.Table<ConcernKey, Concern, store.InMemory, ConcernIndexes> = store.Table(),
  pub notes: store.Table<NoteKey, Note> = store.Table(),

  // Only private_threads.stet and the rules use these.
  private_messages: store.Table<PrivateKey, PrivateMessage, store.InMemory, PrivateIndexes> =
    store.Table(),
  read_marks: store.Table<ThreadKey, ReadMarks, store.InMemory, ThreadIndexes> = store.Table(),
}

pub State is store.Tables

pub const database = saved_state.Database<State>.new()

// People sign in with the email address that they were invited at. Their session is in a cookie.
pub const store_options: saved_state.Options = saved_state.Options {
  members: members.Options {
    token_transport: :cookie,
    names: :confirmed_emails,
    top_role: coordinator_rank,  // A coordinator who leaves can be disabled by another.
  },
}

pub fn State.name_of(self, person_id: Str) -> Text {
  @people.get(person_id)?.name else panic("nobody is ever removed")
}

pub fn State.has_conversations(self, person_id: Text) -> Bool {
  @conversations.count_by(it => it.person, person_id) > 0
}

// The messages that count toward a mentor's limits.
pub spec fn State.waiting_messages(self, conversation_id: Text) -> SpecMap<MessageKey, Message> {
  @messages.rows_with(it => it.waiting, conversation_id)
}

// This is worked out from the messages themselves, so there's no count to fall out of step. It's
// the same once the pairing has ended, since that's often when they matter most.
pub fn State.backlog(self, conversation_id: Text) -> Backlog {
  spec waiting_rows = @waiting_messages(conversation_id)
  claim result.count == waiting_rows.size()
  claim every key: MessageKey {
    if waiting_rows.get(key) is some(message) {
      result.since is some(since) and since <= message.sent_at
    }
  }

  claim if result.since is some(since) {
    any key: MessageKey { waiting_rows.get(key)?.sent_at == since }
  }

  waiting = @messages.all_with_key(it => it.waiting, conversation_id).values()
  Backlog.of(waiting.map(message => message.sent_at))
}

// The conversations in which that mentor has unreviewed messages to that student.
pub fn State.unreviewed_between(self, student_id: Text, mentor_id: Text) -> List<Conversation> {
  // The rules and the code both call this, so only its claims would notice a slip.
  claim result.is_empty() == not @has_unreviewed_between(student_id, mentor_id)

  @conversations
    .all_with_key(it => it.person, student_id)
    .to_list()
    .filter(
      ((id, it)) => it.student_id == student_id
        and it.mentor_id == mentor_id
        and @messages.count_by(by => by.waiting, id) > 0
    )
    .map(((_, conversation)) => conversation)
}

pub spec fn State.has_unreviewed_between(self, student_id: Text, mentor_id: Text) -> Bool {
  any id: Text {
    @conversations.row(id) is some(conversation)
      and conversation.student_id == student_id
      and conversation.mentor_id == mentor_id
      and @waiting_messages(id).size() > 0
  }
}

// How many messages someone has sent today, in all of their conversations.
pub spec fn State.sent_today(self, person_id: Text, now: Moment) -> Int {
  @messages.rows_with(it => it.written, (person_id, time.date(now + 3h))).size()
}

// Whether someone has sent a message in the last minute, in any of their conversations.
pub spec fn State.has_just_sent(self, person_id: Text, now: Moment) -> Bool {
  any key: MessageKey {
    @messages.row(key) is some(message)
      and message.author_id == person_id
      and 0s <= now - message.sent_at < 60s
  }
}

// How long someone has to wait before their next message, or none if it can go now.
pub fn State.wait_to_send(self, person_id: Text, now: Moment) -> Duration? {
  claim (result is none)
    == (@sent_today(person_id, now) < 2_000 or not @has_just_sent(person_id, now))
  claim if result is some(wait) { 0s < wait <= 60s }

  wait_for_turn(@messages, it => it.written, it => it.sent, person_id, now)
}

pub fn State.unreviewed_count(self, conversation_id: Text) -> Int {
  @messages.count_by(it => it.unreviewed, conversation_id)
}

// The number of the first message that the chaperone has yet to review.
pub fn State.first_unreviewed(self, conversation_id: Text) -> Int? {
  // The screens draw her place by this, and the rule against skipping goes by it too.
  claim if result is some(first) {
    @messages.row((conversation_id, first))?.needs_review() == true
  }

  claim every number: Int {
    if @messages.row((conversation_id, number))?.needs_review() == true {
      result is some(first) and first <= number
    }
  }

  @messages.all_with_key(it => it.unreviewed, conversation_id).limit(1).keys().first()?.1
}

// Whether, at that time, she wrote a message as a chaperone or reviewed one.
pub spec fn State.was_active(self, chaperone_id: Text, at: Moment) -> Bool {
  any key: MessageKey {
    @messages.row(key) is some(message)
      and if message.voice is :chaperone {
        message.author_id == chaperone_id and message.sent_at == at
      } else {
        message.review == Review { chaperone_id, at }
      }
  }
}

// When she last wrote or reviewed in any conversation. Mentors are shown this, so it leaves out her
// private messages and her concerns, which it would give away.
pub fn State.last_active(self, chaperone_id: Text) -> Moment? {
  claim if result is some(last) { @was_active(chaperone_id, last) }
  claim every moment: Moment {
    if @was_active(chaperone_id, moment) { result is some(last) and moment <= last }
  }

  latest = @messages.all_by(it => it.work).under(chaperone_id).reversed().limit(1).keys()
  prove every key: MessageKey {
    if @messages.row(key) is some(message)
        and message.work() is some(work)
        and work.0 == chaperone_id {
      latest.size > 0
        and @messages.row(latest[0]) is some(top)
        and top.work() is some(last)
        and last.0 == chaperone_id
        and work.1 <= last.1
    }
  }

  (_, at) = try @messages.get(try latest.first())?.work()
  at
}

pub fn State.message(self, conversation_id: Text, number: Int) -> Message {
  @messages.get((conversation_id, number)) else panic("messages are numbered with no gaps")
}

// Whether this is `before`, but for one more message at the end of that conversation.
pub spec fn State.has_added(
  self,
  before: State,
  conversation_id: Text,
  tx: Tx,
  voice: Voice,
  text: Text,
) -> Bool {
  key = (conversation_id, before.messages.count_under(conversation_id) + 1)
  @messages.differs_only_at(before.messages, key)
    and before.messages.row(key) is none
    and @messages.row(key) is some(message)
    and message.author_id == tx.user_id
    and message.voice == voice
    and message.text == text
    and message.sent_at == tx.now
    and message.review is none
}

pub fn State.add_message(
  edit self,
  edit tx: Tx,
  conversation_id: Text,
  voice: Voice,
  text: MessageText,
) {
  // The receipt is a new random id, so it can't be worked out from anything that a screen shows.
  claim any Tx.new_id(_) returned new_id {
    @messages.row((conversation_id, (old @messages).count_under(conversation_id) + 1))?.receipt
      == new_id
  }

  receipt = tx.new_id()
  message = Message { author_id: tx.user_id, voice, text, sent_at: tx.now, receipt }
  @messages.insert((conversation_id, @messages.count_under(conversation_id) + 1), message)
}

// main.stet claims that only `reviews.mark` calls this.
pub inline fn State.set_review(edit self, key: MessageKey, review: Review) {
  var message = @message(key.0, key.1)
  message.review = review
  @messages.put(key, message)
}
