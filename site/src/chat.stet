// The parts that a conversation and a private thread are both drawn from.
import icons { Icon }
import locale
import ../../src/conversations { MessageText }

pub view Bubble(
  author: Str,
  tag: Str = "",
  text: Str,
  sent_at: Moment,
  is_mine: Bool,
  children: view(),
  ...li,
) {
  <li class="message" class.mine={is_mine} ...>
    <div class="bubble">
      <p class="author">
        <b>
          {if is_mine { "You" } else { author }}
        </b>
        if not tag.is_empty() and not is_mine { <span>" · {tag}"</span> }
      </p>
      <p class="text">{text}</p>
      <time>{locale.moment_time(sent_at)}</time>
    </div>
    children()
  </li>
}

// Shows the date above the first message of each day.
pub view DayHeading(at: Moment, previous: Moment?) {
  if previous is none or locale.local_date(previous else at) != locale.local_date(at) {
    <li class="day">{locale.moment_date(at, :full)}</li>
  }
}

// While it's held, what has been typed stays, to be sent later.
pub view Composer(label: Str, is_held: Bool = false, on.send: MessageText, ...form) {
  <form
    class="composer"
    key={1}
    on.submit={
      await on.send(form)
      form.reset()
    }
    ...
  >
    <div>
      <textarea name="value" rows="1" aria-label={label} placeholder={label} required></textarea>
    </div>
    <button class="primary" disabled={is_held}><Icon name={icons.send_horizontal}/>"Send"</button>
  </form>
}

pub view BackLink() {
  <a class="button ghost icon narrow-only" href="/" aria-label="Back to the list">
    <Icon name={icons.arrow_left}/>
  </a>
}
