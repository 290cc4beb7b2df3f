// A private thread. It has a screen and a color of its own, so that nobody writes to the mentor
// what was meant for the chaperone.
import icons { Icon }
import router
import tab
import ../../src/private_messages { PrivateTranscript }
import ./chat { BackLink, Bubble, Composer, DayHeading }
import ./inbox_layout { InboxLayout }
import ./outbox

view PrivateScreen(other_id: Text, start: Int? = none) at "/private/{other_id}" in InboxLayout {
  live thread = await Server.private_messages.open(other_id, start)
  live is_awaited = await Server.private_messages.is_awaiting_chaperone(other_id)
  var sent_count = 0

  // Nothing is marked as seen while there are unread messages on an earlier page.
  task mark_read {
    run while tab.visible and @thread.entries.any(entry => entry.number == @thread.first_unread)
    restart on @thread.entries

    await Server.private_messages.mark_read(other_id, @thread.entries.last()?.number else 0)
  }

  // There's no title, so that the browser's history doesn't say who was written to.
  <article class="room private">
    <Header thread={@thread}/>
    <div
      key={start else 0}
      class="log"
      tabindex="0"
      aria-label="Private messages"
      role="log"
      follow={@sent_count}
    >
      <Entries other_id={other_id} thread={@thread}/>
    </div>
    <footer>
      <Notice thread={@thread} is_awaited={@is_awaited}/>
      // A message that was waiting when the chaperone changed stays on show, to be copied.
      if @thread.is_open or outbox.kept.has(:private(other_id)) {
        // Students often share a phone, so a draft isn't stored on it.
        <Composer
          to={:private(other_id)}
          is_held={not @thread.is_open}
          label="Write privately to {@thread.name}"
          data-never-store=""
          on.sent={
            @sent_count += 1
            if start is not none { router.replace("/private/{other_id}") }
          }
        />
      }
    </footer>
  </article>
}

view Header(thread: PrivateTranscript) {
  <header>
    <BackLink/>
    <span class="lock"><Icon name={icons.lock}/></span>
    <hgroup>
      <h1>{thread.name}</h1>
      <p>"Private: only the two of you see this"</p>
    </hgroup>
  </header>
}

view Entries(other_id: Text, thread: PrivateTranscript) {
  live last_sent = thread.entries.last_where(entry => entry.is_mine)?.number

  <ol>
    if thread.span.earlier is some(start) {
      has_unread = thread.first_unread is some(number) and number < thread.span.first
      <li class="more">
        <a href="/private/{other_id}?start={start}">
          if has_unread { "Earlier messages, some unread" } else { "Earlier messages" }
        </a>
      </li>
    } else if thread.is_student {
      <li class="reassurance">
        <p>
          "You can tell {thread.name} anything. Your mentor can't see these messages, and can't tell that you've written."
        </p>
        <p>"If you're in danger now, don't wait for a reply. Call 116, the free child helpline."</p>
      </li>
    } else {
      <li class="reassurance">
        <p>
          "{thread.name}'s mentor can't tell that these messages exist. Take care not to mention them in the conversation."
        </p>
      </li>
    }
    for i, entry in thread.entries {
      <DayHeading at={entry.sent_at} previous={thread.entries.get(i - 1)?.sent_at}/>
      <Bubble
        author={thread.name}
        text={entry.text}
        sent_at={entry.sent_at}
        is_mine={entry.is_mine}
      >
        if entry.number == @last_sent {
          <small class="seen muted">
            if entry.number <= thread.seen_through { "Seen" } else { "Not seen yet" }
          </small>
        }
      </Bubble>
    }
    if thread.span.later is some(start) {
      <li class="more"><a href="/private/{other_id}?start={start}">"Later messages"</a></li>
    }
  </ol>
}

view Notice(thread: PrivateTranscript, is_awaited: Bool) {
  if not thread.is_open {
    <p class="alert" role="status">
      if thread.is_student {
        "{thread.name} is no longer your chaperone. Your new one can't see these messages, so tell her anything that she should know."
      } else {
        "You're no longer {thread.name}'s chaperone. Her new one can't see these messages."
      }
    </p>
  } else if thread.is_other_disabled or is_awaited {
    reason = if thread.is_other_disabled {
      "can't sign in at the moment"
    } else {
      "hasn't joined yet"
    }
    <p class="alert warning" role="status">
      "{thread.name} {reason}, so won't see what you write for now."
      if thread.is_student {
        " If it can't wait, tell a teacher whom you trust, or call 116."
      }
    </p>
  }
}
