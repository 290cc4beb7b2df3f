// A private thread. It has a screen and a color of its own, so that nobody writes to the mentor
// what was meant for the chaperone.
import icons { Icon }
import router
import ../../src/private_messages { PrivateTranscript }
import ./chat { BackLink }
import ./composers { PrivateComposer }
import ./inbox_layout { InboxLayout }
import ./log_geometry
import ./outbox
import ./private_log { PrivateLog }
import ./shown { Shown }

view PrivateScreen(other_id: Text, start: Int? = none) at "/private/{other_id}" in InboxLayout {
  live thread = await Server.private_messages.open(other_id, start)
  live is_awaited = await Server.private_messages.is_awaiting_chaperone(other_id)
  var has_replied = false
  var shown = Shown()

  action go_to_reply() {
    restart if running

    @has_replied = true
    if start is not none { router.replace("/private/{other_id}") }
    await next_draw()
    log_geometry.scroll_to_foot()
  }

  // There's no title, so that the browser's history doesn't say who was written to.
  <article class="room private">
    <Header thread={@thread}/>
    <PrivateLog
      key={start else 0}
      other_id={other_id}
      start={start}
      latest={@thread}
      has_replied={@has_replied}
      shown={edit @shown}
    />
    <footer>
      <Notice thread={@thread} is_awaited={@is_awaited}/>
      // A message that was waiting when the chaperone changed stays on show, to be copied.
      if @thread.is_open or outbox.kept.has(:private(other_id)) {
        <PrivateComposer
          other_id={other_id}
          label="Write privately to {@thread.name}"
          is_open={@thread.is_open}
          on.sent={go_to_reply()}
        />
      }
    </footer>
  </article>
}

view Header(thread: PrivateTranscript) {
  <header>
    <BackLink/>
    <span class="lock"><Icon name={icons.lock}/></span>
    <hgroup>
      <h1>{thread.name}</h1>
      <p>"Private: only the two of you see this"</p>
    </hgroup>
  </header>
}

view Notice(thread: PrivateTranscript, is_awaited: Bool) {
  if not thread.is_open {
    <p class="alert" role="status">
      if thread.is_student {
        "{thread.name} is no longer your chaperone. Your new one can't see these messages, so tell her anything that she should know."
      } else {
        "You're no longer {thread.name}'s chaperone. Her new one can't see these messages."
      }
    </p>
  } else if thread.is_other_disabled or is_awaited {
    reason = if thread.is_other_disabled {
      "can't sign in at the moment"
    } else {
      "hasn't joined yet"
    }
    <p class="alert warning" role="status">
      "{thread.name} {reason}, so won't see what you write for now."
      if thread.is_student {
        " If it can't wait, tell a teacher whom you trust, or call 116."
      }
    </p>
  }
}
