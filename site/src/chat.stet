// The parts that a conversation and a private thread are both drawn from.
import icons { Icon }
import locale
import ./outbox { Destination }

pub view Bubble(
  author: Str,
  tag: Str = "",
  text: Str,
  sent_at: Moment,
  is_mine: Bool,
  children: view(),
  ...li,
) {
  <li class="message" class.mine={is_mine} ...>
    <div class="bubble">
      <p class="author">
        <b>
          {if is_mine { "You" } else { author }}
        </b>
        if not tag.is_empty() and not is_mine { <span>" · {tag}"</span> }
      </p>
      <p class="text">{text}</p>
      <time>{locale.moment_time(sent_at)}</time>
    </div>
    children()
  </li>
}

// Shows the date above the first message of each day.
pub view DayHeading(at: Moment, previous: Moment?) {
  if previous is none or locale.local_date(previous else at) != locale.local_date(at) {
    <li class="day">{locale.moment_date(at, :full)}</li>
  }
}

// While it's held, what has been typed stays, to be sent later.
pub view Composer(to: Destination, label: Str, is_held: Bool = false, on.sent, ...form) {
  live kept = outbox.kept.get(to)
  live is_waiting = @kept?.is_waiting == true
  var was_waiting = false
  var sent_late = 0

  // A message that has to wait stays in the field, since the page would warn of lost typing if the
  // form were reset before it's saved. A new field takes its place once it has gone.
  task clear_once_sent {
    restart on @kept

    if @was_waiting and @kept is none {
      @sent_late += 1
      on.sent()
    }

    @was_waiting = @is_waiting
  }

  if @is_waiting {
    <p class="alert" role="status">
      "You've sent a lot of messages today, so this one has to wait. It will go within a minute if you keep this page open."
      if to is :private(_) { " If it can't wait, call 116." }
    </p>
  }
  // allow(unchecked-edit): The form adds a message, and only starts from one that has yet to be saved.
  <form
    class="composer"
    key={1}
    on.submit={
      await outbox.send(to, form)
      if not @is_waiting {
        form.reset()
        on.sent()
      }
    }
    ...
  >
    // A browser saves a field's text in its own files, unless autocomplete is off.
    <div>
      <textarea
        key={@sent_late}
        name="text"
        rows="1"
        aria-label={label}
        placeholder={label}
        value={@kept?.text else ""}
        readonly={@is_waiting}
        autocomplete={if to is :private(_) { "off" }}
        required
      ></textarea>
    </div>
    <button class="primary" disabled={is_held or @is_waiting}>
      <Icon name={icons.send_horizontal}/>"Send"
    </button>
  </form>
}

pub view BackLink() {
  <a class="button ghost icon back" href="/" aria-label="Back to the list">
    <Icon name={icons.arrow_left}/>
  </a>
}
