// How a conversation's standing is drawn and worded.
import icons { Icon }
import locale
import widgets/relative_time { RelativeTime }
import ../../share/limits { max_unreviewed }
import ../../src/conversations { Transcript }
import ../../src/pace { Pause, Standing }

// A dot for each message that the mentor may have unreviewed, filled for each that they do.
pub view Meter(standing: Standing) {
  <span
    class="meter"
    class.paused={standing.pause is not none}
    class.nearly={standing.waiting >= max_unreviewed - 2}
  >
    <span class="dots" aria-hidden="true">
      for i in 0..max_unreviewed { <i class.filled={i < standing.waiting}></i> }
    </span>
    "{standing.waiting} of {max_unreviewed}"
  </span>
}

pub view OnHoldBadge() { <span class="badge danger">"On hold"</span> }

// Says in a few words whether a conversation has stopped, or when it will.
pub view Outlook(standing: Standing, is_ended: Bool) {
  if is_ended {
    <span class="badge warning">"Ended: {standing.waiting} waiting"</span>
  } else if standing.pause is some(pause) {
    <span class="badge danger">
      match pause {
        :too_many => "Paused: six waiting"
        :too_old => "Paused: waited a week"
      }
    </span>
  } else if standing.waiting == max_unreviewed - 1 {
    <span class="badge warning">"One message left"</span>
  } else if standing.deadline is some(deadline) {
    <span class="outlook">"Pauses " <RelativeTime at={deadline}/></span>
  }
}

// The line under a conversation's heading. A student is spared it, since it isn't her worry.
pub view PaceBar(chat: Transcript) {
  live whose = if chat.my_voice is :mentor { "Your" } else { "Mentor's" }

  <div class="pace">
    <span>"{@whose} unreviewed messages"</span>
    <Meter standing={chat.standing}/>
    if chat.standing.pause is none and chat.standing.deadline is some(deadline) {
      <span class="end">"Pauses {locale.date_time(deadline)} unless reviewed"</span>
    }
  </div>
}

// Says why the mentor can't send, and what that means for the reader.
pub view PauseNotice(chat: Transcript) {
  if chat.is_ended or chat.is_on_hold { return }

  pause = chat.standing.pause else return

  <div class="alert warning pause" role="status">
    <Icon name={icons.circle_pause}/>
    <p>
      match chat.my_voice {
        :mentor => "{reason(pause)} You can send again when {chat.chaperone} catches up."
        :chaperone | :office => "{chat.mentor} can't send until you catch up."
        :student => "{chat.mentor} can reply when your chaperone catches up. It isn't your fault, and you can still write."
      }
    </p>
  </div>
}

// This is the same in each of the mentor's conversations, whichever of them caused it.
pub view HoldNotice(chat: Transcript) {
  if not chat.is_on_hold { return }

  <div class="alert warning pause" role="status">
    <Icon name={icons.hand}/>
    <p>
      if chat.my_voice is :student {
        "{chat.mentor} can't read or write for now. You've done nothing wrong. You can still write, and {chat.mentor} may read it later."
      } else {
        "{chat.mentor} is on hold, so can't read or write for now, but may later read what's written here."
      }
    </p>
  </div>
}

table reason(pause: Pause) -> Str {
  :too_many => "Six of your messages are waiting to be reviewed."
  :too_old  => "One of your messages has waited a week to be reviewed."
}
