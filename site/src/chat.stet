// The parts that a conversation and a private thread are both drawn from.
import drafts
import editing { Draft }
import icons { Icon }
import locale
import ../../src/conversations { MessageText }
import ./outbox { Destination }

pub view Bubble(
  author: Str,
  tag: Str = "",
  text: Str,
  sent_at: Moment,
  is_mine: Bool,
  children: view(),
  ...li,
) {
  <li class="message" class.mine={is_mine} ...>
    <div class="bubble">
      <p class="author">
        <b>
          {if is_mine { "You" } else { author }}
        </b>
        if not tag.is_empty() and not is_mine { <span>" · {tag}"</span> }
      </p>
      <p class="text">{text}</p>
      <time>{locale.moment_time(sent_at)}</time>
    </div>
    children()
  </li>
}

// Shows the date above the first message of each day.
pub view DayHeading(at: Moment, previous: Moment?) {
  if previous is none or locale.local_date(previous else at) != locale.local_date(at) {
    <li class="day">{locale.moment_date(at, :full)}</li>
  }
}

// While it's held, what has been typed stays, to be sent later.
pub view Composer(to: Destination, label: Str, is_held: Bool = false, on.sent) {
  live kept = outbox.kept.get(to)
  live is_waiting = @kept?.is_waiting == true
  var was_waiting = false
  var sent_late = 0  // The private form gets a new field once a message that waited has gone.

  // A conversation's draft. A message that the outbox has kept is its preset, which isn't stored.
  var draft = Draft<MessageText>.blank().preset((edit new) => {
    if @kept is some(it) { new.set(it.text) }
  })

  task count_late_sends {
    restart on @kept

    if @was_waiting and @kept is none {
      @sent_late += 1
      on.sent()
    }

    @was_waiting = @is_waiting
  }

  if @is_waiting {
    <p class="alert" role="status">
      "You've sent a lot of messages today, so this one has to wait. It will go within a minute if you keep this page open."
      if to is :private(_) { " If it can't wait, call 116." }
    </p>
  }

  // Neither form is reset while its message waits, since the page would warn of lost typing.
  if to is :private(_) {
    // Students often share a phone, so neither the page nor the browser stores what's typed here.
    // allow(unchecked-edit): The form adds a message, and only starts from one that has yet to be saved.
    <form
      class="composer"
      key={1}
      data-never-store=""
      on.submit={
        await outbox.send(to, form)
        if @is_waiting { return }
        form.reset()
        on.sent()
      }
    >
      <Controls
        key={@sent_late}
        label={label}
        is_held={is_held}
        is_waiting={@is_waiting}
        name="text"
        value={@kept?.text else ""}
        autocomplete="off"
      />
    </form>
  } else {
    <form
      class="composer"
      edits={edit @draft}
      key={1}
      on.submit={
        await outbox.send(to, form)
        if @is_waiting {
          @draft = Draft<MessageText>.blank()  // With no edits, it goes back to its preset.
          return
        }

        form.reset()
        on.sent()
      }
    >
      <Controls label={label} is_held={is_held} is_waiting={@is_waiting} value={edit @draft}/>

      // Without this, a reload only quotes the draft once a press has changed any var, as sending
      // or opening a menu does.
      <drafts.Autosave name="message"/>
    </form>
  }
}

view Controls(label: Str, is_held: Bool, is_waiting: Bool, ...textarea) {
  <div class="entry">
    <textarea
      rows="1"
      aria-label={label}
      placeholder={label}
      readonly={is_waiting}
      required
      ...
    ></textarea>
  </div>
  <button class="primary" disabled={is_held or is_waiting}>
    <Icon name={icons.send_horizontal}/>"Send"
  </button>
}

pub view BackLink() {
  <a class="button ghost icon back" href="/" aria-label="Back to the list">
    <Icon name={icons.arrow_left}/>
  </a>
}
