// How a conversation's standing is drawn and worded.
import icons { Icon }
import locale
import widgets/relative_time { RelativeTime }
import ../../share/limits { max_unreviewed }
import ../../src/conversations { Transcript }
import ../../src/pace { Pause, Standing }
import ./status { Status }

// A dot for each message that the mentor may have unreviewed, filled for each that they do.
pub view Meter(standing: Standing) {
  <span
    class="meter"
    class.paused={standing.pause is not none}
    class.nearly={standing.waiting >= max_unreviewed - 2}
  >
    <span class="dots" aria-hidden="true">
      for i in 0..max_unreviewed { <i class.filled={i < standing.waiting}></i> }
    </span>
    "{standing.waiting} of {max_unreviewed}"
  </span>
}

// Says in a few words whether a conversation has stopped, or when it will.
pub view StatusLabel(status: Status) {
  match status {
    :on_hold => <span class="badge danger">"On hold"</span>
    :ended(0) => <span class="badge">"Ended"</span>
    :ended(waiting) => <span class="badge warning">"Ended: {waiting} waiting"</span>
    :paused(:too_many) => <span class="badge danger">"Paused: six waiting"</span>
    :paused(:too_old) => <span class="badge danger">"Paused: waited a week"</span>
    :one_message_left => <span class="badge warning">"One message left"</span>
    :pauses_at(deadline) => <span class="outlook">"Pauses " <RelativeTime at={deadline}/></span>
    :to_read(count) => "{count} from the student to read"
    :caught_up => "Caught up"
  }
}

// The line under a conversation's heading. A student is spared it, since it isn't her worry.
pub view PaceBar(chat: Transcript) {
  live whose = if chat.my_voice is :mentor { "Your" } else { "Mentor's" }

  <div class="pace">
    <span>"{@whose} unreviewed messages"</span>
    <Meter standing={chat.standing}/>
    if chat.standing.pause is none and chat.standing.deadline is some(deadline) {
      <span class="end">"Pauses {locale.date_time(deadline)} unless reviewed"</span>
    }
  </div>
}

// Says why the mentor can't send, and what that means for the reader.
pub view StopNotice(chat: Transcript) {
  match Status.of_chat(chat) {
    :on_hold => <HoldNotice chat={chat}/>
    :paused(pause) => <PauseNotice chat={chat} pause={pause}/>
    else => {}
  }
}

// This is the same in each of the mentor's conversations, whichever of them caused it.
view HoldNotice(chat: Transcript) {
  <div class="alert warning pause" role="status">
    <Icon name={icons.hand}/>
    <p>
      if chat.my_voice is :student {
        "{chat.mentor} can't read or write for now. You've done nothing wrong. You can still write, and {chat.mentor} may read it later."
      } else {
        "{chat.mentor} is on hold, so can't read or write for now, but may later read what's written here."
      }
    </p>
  </div>
}

view PauseNotice(chat: Transcript, pause: Pause) {
  <div class="alert warning pause" role="status">
    <Icon name={icons.circle_pause}/>
    <p>
      match chat.my_voice {
        :mentor => "{reason(pause)} You can send again when {chat.chaperone} catches up."
        :chaperone | :office => "{chat.mentor} can't send until you catch up."
        :student => "{chat.mentor} can reply when your chaperone catches up. It isn't your fault, and you can still write."
      }
    </p>
  </div>
}

table reason(pause: Pause) -> Str {
  :too_many => "Six of your messages are waiting to be reviewed."
  :too_old  => "One of your messages has waited a week to be reviewed."
}
