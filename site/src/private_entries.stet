// How a private thread's messages are drawn.
import ../../src/private_messages { PrivateTranscript }
import ./chat { Bubble, DayHeading }

pub view PrivateEntries(other_id: Text, thread: PrivateTranscript) {
  live last_sent = thread.entries.last_where(entry => entry.is_mine)?.number

  <ol>
    if thread.span.earlier is some(start) {
      has_unread = thread.first_unread is some(number) and number < thread.span.first
      <li class="more">
        <a href="/private/{other_id}?start={start}">
          if has_unread { "Earlier messages, some unread" } else { "Earlier messages" }
        </a>
      </li>
    } else if thread.is_student {
      <li class="reassurance">
        <p>
          "You can tell {thread.name} anything. Your mentor can't see these messages, and can't tell that you've written."
        </p>
        <p>"If you're in danger now, don't wait for a reply. Call 116, the free child helpline."</p>
      </li>
    } else {
      <li class="reassurance">
        <p>
          "{thread.name}'s mentor can't tell that these messages exist. Take care not to mention them in the conversation."
        </p>
      </li>
    }
    for i, entry in thread.entries {
      <DayHeading at={entry.sent_at} previous={thread.entries.get(i - 1)?.sent_at}/>
      <Bubble
        id="private-{entry.number}"
        author={thread.name}
        text={entry.text}
        sent_at={entry.sent_at}
        is_mine={entry.is_mine}
      >
        if entry.number == @last_sent {
          <small class="seen muted">
            if entry.number <= thread.seen_through { "Seen" } else { "Not seen yet" }
          </small>
        }
      </Bubble>
    }
    if thread.span.later is some(start) {
      <li class="more"><a href="/private/{other_id}?start={start}">"Later messages"</a></li>
    }
  </ol>
}
