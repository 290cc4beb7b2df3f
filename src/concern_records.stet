// What's saved of the concerns that chaperones raise, and who is on hold because of one.
part of state

pub type NoteText = Text
  where not it.is_blank() and it.char_count() <= 2_000, "Write a note of up to 2,000 characters."

pub type OutcomeText = Text
  where not it.is_blank() and it.char_count() <= 2_000,
    "Write an outcome of up to 2,000 characters."

// Numbers in the concern's own conversation, so there's no way to name a private message.
pub type Attached = List<Int> where it.size <= max_attached, "Attach up to 20 messages to a note."

// A conversation's id, and the concern's number in it, from 1. A concern belongs to the
// conversation and not to whoever raised it, so a handover passes it on.
pub type ConcernKey = (Text, Int)

pub data Hold { chaperone_id: Text, at: Moment }
pub data Closing { coordinator_id: Text, at: Moment, outcome: OutcomeText }

// A closed concern keeps its hold as a record, though that's no longer in force.
pub data Concern {
  mentor_id: Text,
  raised_at: Moment,
  hold: Hold? = none,
  closing: Closing? = none,
}

// `open` goes by conversation, and `holding` by mentor.
pub data ConcernIndexes { open: store.Index<Text>, holding: store.Index<Text> }

pub ConcernIndexes is store.Indexes<ConcernKey, Concern> {
  fn add_keys(edit self, key: ConcernKey, concern: Concern) {
    if concern.closing is not none { return }
    @open.add_unique(key.0)
    if concern.hold is not none { @holding.add(concern.mentor_id) }
  }
}

// The concern's key, and the note's number in it, from 1.
pub type NoteKey = (Text, Int, Int)

pub data Note { author_id: Text, text: NoteText, attached: Attached, at: Moment }

// Whether an open concern about that mentor has a hold.
pub spec fn State.has_hold_on(self, mentor_id: Text) -> Bool {
  any key: ConcernKey {
    @concerns.row(key) is some(concern)
      and concern.mentor_id == mentor_id
      and concern.hold is not none
      and concern.closing is none
  }
}

// This is worked out from the concerns themselves, so there's no flag to fall out of step.
pub fn State.is_on_hold(self, mentor_id: Text) -> Bool {
  // The rules and the access checks both call this, so only its claim would notice a slip.
  claim result == @has_hold_on(mentor_id)

  @concerns.count_by(it => it.holding, mentor_id) > 0
}

// Whether a hold is keeping the mentor from this conversation. One that has ended gives no sign.
pub fn State.is_conversation_on_hold(self, id: Text) -> Bool {
  // The lists and their claims both call this, so only its own claim would notice a slip.
  claim result == any mentor_id: Text {
    @conversations.row(id)?.mentor_id == mentor_id
      and @conversations.row(id)?.is_ended == false
      and @is_on_hold(mentor_id)
  }

  @conversations.get(id) is some(conversation)
    and not conversation.is_ended
    and @is_on_hold(conversation.mentor_id)
}

pub fn State.open_concern_count(self) -> Int {
  claim (result > 0) == any key: ConcernKey { @is_open(key) }

  @concerns.all_by(it => it.open).keys().size
}

pub spec fn State.is_open(self, key: ConcernKey) -> Bool {
  @concerns.row(key) is some(concern) and concern.closing is none
}
