// The parts that a concern is drawn from.
import locale
import ../../src/concerns { NoteEntry, Quote, Stamp, Summary }
import ./namesakes { Accounts }

pub view ConcernBadge(concern: Summary) {
  if concern.closed_at is not none {
    <span class="badge">"Closed"</span>
  } else if concern.hold is not none {
    <span class="badge danger">"Open, with a hold"</span>
  } else {
    <span class="badge warning">"Open"</span>
  }
}

pub view Byline(stamp: Stamp, accounts: Accounts, did: Str = "") {
  <p class="byline">
    <b>{accounts.name_of(stamp.by)}</b>
    if not did.is_empty() { " {did}" }
    " · "
    <time>{locale.date_time(stamp.at)}</time>
  </p>
}

pub view NoteItem(concern: Summary, note: NoteEntry, accounts: Accounts) {
  <li class="card note">
    <Byline stamp={note.stamp} accounts={accounts}/>
    <p class="text">{note.text}</p>
    if note.has_attached {
      <Quotes id={concern.id} number={concern.number} position={note.position} accounts={accounts}/>
    }
  </li>
}

// What's attached never changes, so it's fetched once and not followed.
view Quotes(id: Text, number: Int, position: Int, accounts: Accounts) {
  var quotes: List<Quote>? = none
  var has_failed = false

  task fetch {
    run while @quotes is none and not @has_failed

    @quotes = await Server.concerns.attached(id, number, position) catch _ {
      @has_failed = true
      return
    }
  }

  if @quotes is some(quotes) {
    for quote in quotes {
      <blockquote>
        <Byline stamp={quote.stamp} accounts={accounts} did="({quote.voice.name})"/>
        <p class="text">{quote.text}</p>
      </blockquote>
    }
  } else if @has_failed {
    <p class="alert danger" role="alert">
      "This note's attached messages couldn't be loaded. "
      <button type="button" class="link" on.click={@has_failed = false}>"Try again"</button>
    </p>
  } else {
    <p class="muted">"Loading the attached messages…"</p>
  }
}
