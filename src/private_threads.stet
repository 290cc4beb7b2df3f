// The private messages between a student and a chaperone. Their tables are private to this module,
// so no other can read or even count them without a Thread, which only those two can get. The one
// exception is that a chaperone's morning mail can ask whether any is waiting for her.
//
// A thread belongs to the two people and not to a conversation. So nothing that a mentor is shown
// refers to it, and it isn't passed on when a conversation gets a new chaperone.
part of state

// The student's id, and the chaperone's.
type ThreadKey = (Text, Text)

pub data PrivateMessage { author_id: Text, text: MessageText, sent_at: Moment }

// The thread's key, and the message's number in it, from 1.
type PrivateKey = (Text, Text, Int)

data PrivateIndexes { written: store.Index<WritersDay>, sent: store.Index<Moment> }

PrivateIndexes is store.Indexes<PrivateKey, PrivateMessage> {
  fn add_keys(edit self, _key: PrivateKey, message: PrivateMessage) {
    // The rules and the code both go by `written`, so only this claim would notice a slip.
    claim every day: WritersDay {
      is_new = day == (message.author_id, time.date(message.sent_at + 3h))
      @written.has(day) == ((old @written).has(day) or is_new)
    }

    @written.add(writers_day(message.author_id, message.sent_at))
    @sent.add(message.sent_at)
  }
}

// How many of a thread's messages each of its people has been shown.
data ReadMarks { student: Int = 0, chaperone: Int = 0 }

data ThreadIndexes { person: store.Index<Text> }

ThreadIndexes is store.Indexes<ThreadKey, ReadMarks> {
  fn add_keys(edit self, key: ThreadKey, _marks: ReadMarks) {
    @person.add(key.0)
    @person.add(key.1)
  }
}

// A thread, as one of its two people has it. It's open while she chaperones that student.
pub check Thread {
  student_id: Text,
  chaperone_id: Text,
  pub readonly is_student: Bool,
  pub readonly is_open: Bool,
}

pub fn Thread.other_id(self) -> Text {
  if @is_student { @chaperone_id } else { @student_id }
}

fn Thread.own_id(self) -> Text {
  if @is_student { @student_id } else { @chaperone_id }
}

fn Thread.key(self) -> ThreadKey { (@student_id, @chaperone_id) }

// The thread between the user and someone else, if they have one or may begin one.
pub fn State.thread(self, user: User, other_id: Text) -> Thread? {
  claim if @people.row(user.id)?.role == :mentor { result is none }
  claim if result is some(thread) {
    thread.student_id == user.id or thread.chaperone_id == user.id
  }

  role = try @people.get(user.id)?.role
  if role is :mentor { return none }
  is_student = role is :student
  (student_id, chaperone_id) = if is_student { (user.id, other_id) } else { (other_id, user.id) }
  is_open = @is_chaperone_of(chaperone_id, student_id)
  if not is_open and not @read_marks.has((student_id, chaperone_id)) { return none }
  Thread { student_id, chaperone_id, is_student, is_open }
}

pub spec fn State.chaperones(self, chaperone_id: Text, student_id: Text) -> Bool {
  any id: Text {
    @conversations.row(id) is some(conversation)
      and conversation.student_id == student_id
      and conversation.chaperone_id == chaperone_id
  }
}

fn State.is_chaperone_of(self, chaperone_id: Text, student_id: Text) -> Bool {
  // The rules and the access checks both call this, so only its claim would notice a slip.
  claim result == @chaperones(chaperone_id, student_id)

  @conversations
    .all_with_key(it => it.person, student_id)
    .values()
    .any(it => it.student_id == student_id and it.chaperone_id == chaperone_id)
}

// The user's threads that have messages. A student also gets the empty one with each chaperone.
pub fn State.threads(self, user: User) -> List<Thread> {
  if @people.get(user.id)?.role == :mentor { return [] }

  var others = Set<Text>()
  for conversation in @conversations.all_with_key(it => it.person, user.id).values() {
    if conversation.student_id == user.id { others.add(conversation.chaperone_id) }
  }

  for (student_id, chaperone_id) in @read_marks.all_with_key(it => it.person, user.id).keys() {
    others.add(if student_id == user.id { chaperone_id } else { student_id })
  }

  var found = List<Thread>()
  for other_id in others {
    if @thread(user, other_id) is some(thread) { found.push(thread) }
  }

  found
}

// How many private messages someone has sent today, in all of their threads.
pub spec fn State.sent_privately_today(self, person_id: Text, now: Moment) -> Int {
  @private_messages.rows_with(it => it.written, (person_id, time.date(now + 3h))).size()
}

// Whether someone has sent a private message in the last minute, in any of their threads.
pub spec fn State.has_just_sent_privately(self, person_id: Text, now: Moment) -> Bool {
  any key: PrivateKey {
    @private_messages.row(key) is some(message)
      and message.author_id == person_id
      and 0s <= now - message.sent_at < 60s
  }
}

// The same as `wait_to_send`, for the user's private messages.
pub fn State.wait_in_thread(self, thread: Thread, now: Moment) -> Duration? {
  @wait_to_send_privately(thread.own_id(), now)
}

fn State.wait_to_send_privately(self, person_id: Text, now: Moment) -> Duration? {
  claim (result is none)
    == (@sent_privately_today(person_id, now) < 2_000
      or not @has_just_sent_privately(person_id, now))
  claim if result is some(wait) { 0s < wait <= 60s }

  wait_for_turn(@private_messages, it => it.written, it => it.sent, person_id, now)
}

pub fn State.thread_size(self, thread: Thread) -> Int {
  @private_messages.count_under(thread.key())
}

pub fn State.private_message(self, thread: Thread, number: Int) -> PrivateMessage? {
  @private_messages.get((thread.student_id, thread.chaperone_id, number))
}

// How many of a thread's messages the user has been shown, and how many the other person has.
pub data ReadCounts { mine: Int, theirs: Int }

pub fn State.read_counts(self, thread: Thread) -> ReadCounts {
  marks = @read_marks.get(thread.key()) else ReadMarks {}
  if thread.is_student {
    ReadCounts { mine: marks.student, theirs: marks.chaperone }
  } else {
    ReadCounts { mine: marks.chaperone, theirs: marks.student }
  }
}

// The numbers of the other person's messages that the user has yet to read.
pub fn State.unread_numbers(self, thread: Thread) -> List<Int> {
  @written_after(thread.key(), thread.other_id(), @read_counts(thread).mine)
}

pub fn State.has_other_read_all(self, thread: Thread) -> Bool {
  @written_after(thread.key(), thread.own_id(), @read_counts(thread).theirs, at_most: 1).is_empty()
}

// The numbers of one writer's messages that are past the reader's mark, from the earliest.
fn State.written_after(
  self,
  key: ThreadKey,
  writer_id: Text,
  mark: Int,
  at_most: Int? = none,
) -> List<Int> {
  claim result.is_empty() == every number in mark + 1..=@private_messages.count_under(key) {
    @private_messages.row((key.0, key.1, number))?.author_id != writer_id
  }

  var numbers = List<Int>()
  for number in mark + 1..=@private_messages.count_under(key) {
    invariant numbers.is_empty() == every earlier in mark + 1..number {
      @private_messages.row((key.0, key.1, earlier))?.author_id != writer_id
    }

    if @private_messages.get((key.0, key.1, number))?.author_id != writer_id { continue }
    numbers.push(number)
    if numbers.size == at_most { break }
  }

  numbers
}

// Whether a student has written to her further on than she has read, in any thread of hers.
pub spec fn State.has_unread_from_student(self, chaperone_id: Text) -> Bool {
  any student_id: Text {
    @read_marks.row((student_id, chaperone_id)) is some(marks)
      and any number in marks.chaperone + 1
          ..=@private_messages.count_under((student_id, chaperone_id)) {
            @private_messages.row((student_id, chaperone_id, number))?.author_id == student_id
          }
  }
}

// This is for her morning mail, so it doesn't say whose, or how many.
pub fn State.is_private_message_waiting(self, chaperone_id: Text) -> Bool {
  claim result == @has_unread_from_student(chaperone_id)

  @read_marks.all_with_key(it => it.person, chaperone_id).keys().any(key => {
    key.1 == chaperone_id
      and @read_marks.get(key) is some(marks)
      and not @written_after(key, key.0, marks.chaperone, at_most: 1).is_empty()
  })
}

// Whether that message is in the thread between these two, whichever of them is the student.
pub spec fn State.is_between(self, one_id: Text, other_id: Text, number: Int, text: Text) -> Bool {
  @private_messages.row((one_id, other_id, number))?.text == text
    or @private_messages.row((other_id, one_id, number))?.text == text
}

// Whether this is `before`, but for one more message at the end of those two people's thread.
pub spec fn State.has_added_privately(
  self,
  before: State,
  student_id: Text,
  chaperone_id: Text,
  message: PrivateMessage,
) -> Bool {
  number = before.private_messages.count_under((student_id, chaperone_id)) + 1
  key = (student_id, chaperone_id, number)
  @private_messages.differs_only_at(before.private_messages, key)
    and @private_messages.row(key) == message
    and @read_marks.row((student_id, chaperone_id)) is not none
}

pub fn State.add_private_message(edit self, thread: Thread, take message: PrivateMessage) {
  number = @thread_size(thread) + 1
  @private_messages.insert((thread.student_id, thread.chaperone_id, number), message)
  if not @read_marks.has(thread.key()) { @read_marks.insert(thread.key(), ReadMarks {}) }
}

// A mark never goes back, so a call that arrives late does no harm.
pub fn State.mark_thread_read(edit self, thread: Thread, through: Int) {
  count = min(through, @thread_size(thread))
  _ = @read_marks.update(thread.key(), marks => {
    edit mark = if thread.is_student { marks.student } else { marks.chaperone }
    mark = max(mark, count)
  })
}

// This is for the proofs in secrecy.stet.
pub fn State.take_private_threads_from(edit self, other: State) {
  // If it left either table as it was, those proofs would pass and say nothing about it.
  claim identical(@private_messages, other.private_messages)
  claim identical(@read_marks, other.read_marks)

  @private_messages = copy other.private_messages
  @read_marks = copy other.read_marks
}
