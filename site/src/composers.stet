// The two forms in which messages are written. They differ in what they leave on the device.
import drafts
import editing { Draft }
import icons { Icon }
import ../../src/conversations { MessageText }
import ./outbox { Destination }

// Its draft is stored on the device. While the mentor is paused, they can type but not send.
pub view ConversationComposer(id: Text, label: Str, is_paused: Bool, on.sent) {
  live to = Destination.conversation(id)

  // A message that the outbox has kept is the draft's preset, which isn't stored.
  var draft = Draft<MessageText>.blank().preset((edit new) => {
    if outbox.kept.get(@to) is some(it) { new.set(it.text) }
  })

  <WaitNotice to={@to} on.sent={on.sent()}/>

  // A form that edits needs a key, and this one is always for the same conversation. Stored drafts
  // have that key in them, so don't change it.
  <form
    class="composer"
    edits={edit @draft}
    key={1}
    on.submit={
      if await outbox.send(@to, form) {
        form.reset()
        on.sent()
      } else {
        @draft = Draft<MessageText>.blank()  // With no edits, it goes back to its preset.
      }
    }
  >
    <Controls to={@to} label={label} may_send={not is_paused} value={edit @draft}/>

    // Without this, a reload only quotes the draft once a press has changed any var, as sending or
    // opening a menu does.
    <drafts.Autosave name="message"/>
  </form>
}

// Students often share a phone, so nothing that's typed here is stored on the device. There's no
// draft, `data-never-store` stops the page from storing it, and `autocomplete` stops the browser.
pub view PrivateComposer(other_id: Text, label: Str, is_open: Bool, on.sent) {
  live to = Destination.private(other_id)
  var sent_late = 0  // Each message that has gone after a wait gives the form a new, empty field.

  <WaitNotice
    to={@to}
    on.sent={
      @sent_late += 1
      on.sent()
    }
  />

  // The key says that the form is always for the same thread. So after a link and Back, the page
  // puts her words back from memory even if more has arrived, where it would only have quoted them.
  // allow(unchecked-edit): The form adds a message, and only starts from one that has yet to be saved.
  <form
    class="composer"
    key={1}
    data-never-store=""
    on.submit={
      if await outbox.send(@to, form) {
        form.reset()
        on.sent()
      }
    }
  >
    <Controls
      key={@sent_late}
      to={@to}
      label={label}
      may_send={is_open}
      name="text"
      value={outbox.kept.get(@to)?.text else ""}
      autocomplete="off"
    />
  </form>
}

// Shows while a message is waiting for its turn, and calls `on.sent` once that has gone. Its form
// isn't reset meanwhile, since the page would warn of lost typing.
view WaitNotice(to: Destination, on.sent) {
  live kept = outbox.kept.get(to)
  var was_waiting = false

  task report_late_send {
    restart on @kept

    if @was_waiting and @kept is none { on.sent() }
    @was_waiting = outbox.is_waiting(to)
  }

  if outbox.is_waiting(to) {
    <p class="alert" role="status">
      "You've sent a lot of messages today, so this one has to wait. It will go within a minute if you keep this page open."
      if to is :private(_) { " If it can't wait, call 116." }
    </p>
  }
}

view Controls(to: Destination, label: Str, may_send: Bool, ...textarea) {
  live is_waiting = outbox.is_waiting(to)

  <div class="entry">
    <textarea
      rows="1"
      aria-label={label}
      placeholder={label}
      readonly={@is_waiting}
      required
      ...
    ></textarea>
  </div>
  <button class="primary" disabled={not may_send or @is_waiting}>
    <Icon name={icons.send_horizontal}/>"Send"
  </button>
}
