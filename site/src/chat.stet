// The parts that a conversation and a private thread are both drawn from.
import icons { Icon }
import locale

pub view Bubble(
  author: Str,
  tag: Str = "",
  text: Str,
  sent_at: Moment,
  is_mine: Bool,
  children: view(),
  ...li,
) {
  <li class="message" class.mine={is_mine} ...>
    <div class="bubble">
      <p class="author">
        <b>
          {if is_mine { "You" } else { author }}
        </b>
        if not tag.is_empty() and not is_mine { <span>" · {tag}"</span> }
      </p>
      <p class="text">{text}</p>
      <time>{locale.moment_time(sent_at)}</time>
    </div>
    children()
  </li>
}

// Shows the date above the first message of each day.
pub view DayHeading(at: Moment, previous: Moment?) {
  if previous is none or locale.local_date(previous else at) != locale.local_date(at) {
    <li class="day">{locale.moment_date(at, :full)}</li>
  }
}

pub view BackLink() {
  <a class="button ghost icon back" href="/" aria-label="Back to the list">
    <Icon name={icons.arrow_left}/>
  </a>
}
