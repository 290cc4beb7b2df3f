// How a conversation's standing is drawn and worded.
import icons { Icon }
import locale
import ../../share/limits { max_unreviewed }
import ../../src/conversations { Transcript }
import ../../src/pace { Standing }

// A dot for each message that the mentor may have unreviewed, filled for each that they do.
pub view Meter(standing: Standing) {
  <span
    class="meter"
    class.paused={standing.pause is not none}
    class.nearly={standing.waiting >= max_unreviewed - 2}
  >
    <span class="dots" aria-hidden="true">
      for i in 0..max_unreviewed { <i class.filled={i < standing.waiting}></i> }
    </span>
    "{standing.waiting} of {max_unreviewed}"
  </span>
}

// The line under a conversation's heading, which all three of its people see.
pub view PaceBar(chat: Transcript) {
  live whose = if chat.my_voice is :mentor { "your" } else { "{chat.mentor}'s" }

  <div class="pace">
    <Meter standing={chat.standing}/>
    <p>
      if chat.standing.deadline is some(deadline) {
        "of {@whose} messages to review"
        if chat.standing.pause is none { ". Pauses {locale.date_time(deadline)} unless reviewed." }
      } else {
        "None of {@whose} messages are waiting for review."
      }
    </p>
  </div>
}

// Says why the mentor can't send, and what that means for the reader.
pub view PauseNotice(chat: Transcript) {
  pause = chat.standing.pause else return
  whose = if chat.my_voice is :mentor { "your" } else { "{chat.mentor}'s" }

  <div class="alert warning pause" role="status">
    <Icon name={icons.circle_pause}/>
    <p>
      match pause {
        :too_many => "Six of {whose} messages are waiting to be reviewed. "
        :too_old => "One of {whose} messages has waited a week to be reviewed. "
      }
      match chat.my_voice {
        :mentor => "You can send again when {chat.chaperone} catches up."
        :student => "{chat.mentor} can reply when {chat.chaperone} catches up. You've done nothing wrong, and you can still write."
        :chaperone => "{chat.mentor} can't send until you catch up."
      }
    </p>
  </div>
}
