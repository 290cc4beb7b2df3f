// One conversation, as its student, its mentor or its chaperone sees it.
import avatar { Avatar }
import icons { Icon }
import router
import tab
import widgets/relative_time { RelativeTime }
import ../../src/concerns
import ../../src/conversations { Entry, Transcript }
import ../../src/reviews
import ./chat { BackLink, Bubble, DayHeading }
import ./composers { ConversationComposer }
import ./inbox_layout { InboxLayout }
import ./pace_views { PaceBar, StopNotice }
import ./status { Status }

view ConversationScreen(id: Text, start: Int? = none) at "/conversations/{id}" in InboxLayout {
  live chat = await Server.conversations.open(id, start)
  var sent_count = 0

  task mark_read {
    run while tab.visible and @chat.unread > 0
    restart on @chat.entries

    await Server.conversations.mark_read(id, @chat.entries.last()?.number else 0)
  }

  <title>{heading(@chat)}</title>
  <article class="room">
    <Header chat={@chat}/>
    if @chat.my_voice is not :student {
      <div class="pace-row">
        if not @chat.is_ended { <PaceBar chat={@chat}/> }
        if @chat.my_voice is :chaperone { <p class="flag"><ConcernLink id={id}/></p> }
      </div>
    }
    if @chat.my_voice is :chaperone {
      <ReviewLog key={start else 0} id={id} chat={@chat}/>
    } else {
      <div
        key={start else 0}
        class="log"
        tabindex="0"
        aria-label="Messages"
        role="log"
        follow={@sent_count}
      >
        <Entries id={id} chat={@chat}/>
      </div>
    }
    <footer>
      <StopNotice chat={@chat}/>
      if @chat.my_voice is :chaperone and @chat.progress.unreviewed > 0 and not shows_place(@chat) {
        <a href="/conversations/{id}">"Go to where you left off, to carry on reviewing"</a>
      }
      if @chat.is_ended {
        <p class="alert">"This pairing has ended, so {@chat.mentor} can't read or write here."</p>
      }
      <ConversationComposer
        id={id}
        label={"Write to {audience(@chat)}"}
        is_paused={@chat.my_voice is :mentor and Status.of_chat(@chat) is :paused(_)}
        on.sent={
          @sent_count += 1
          if start is not none { router.replace("/conversations/{id}") }
        }
      />
    </footer>
  </article>
}

fn heading(chat: Transcript) -> Text {
  match chat.my_voice {
    :student => chat.mentor
    :mentor => chat.student
    :chaperone | :office => "{chat.student} and {chat.mentor}"
  }
}

fn audience(chat: Transcript) -> Text {
  if chat.is_ended {
    return if chat.my_voice is :student { chat.chaperone } else { chat.student }
  }

  if chat.my_voice is :chaperone { "both of them" } else { heading(chat) }
}

// A review can't skip anything, so it's only offered on the page where she left off.
fn shows_place(chat: Transcript) -> Bool {
  chat.entries.any(entry => entry.number == chat.progress.first_unreviewed)
}

view Header(chat: Transcript) {
  <header>
    <BackLink/>
    <Avatar
      class="wide-only"
      name={if chat.my_voice is :student { chat.mentor } else { chat.student }}
    />
    <hgroup>
      <h1>{heading(chat)}</h1>
      <p class="chaperone">
        <Icon name={icons.eye}/>
        if chat.my_voice is :chaperone {
          "They see how far you've got"
        } else {
          <span>"Chaperone: {chat.chaperone}"</span>
        }
      </p>
      if chat.my_voice is not :chaperone { <LastActive at={chat.chaperone_active_at}/> }
    </hgroup>
    if chat.confidant_id is some(other_id) {
      name = if chat.my_voice is :student { chat.chaperone } else { chat.student }
      <a
        class="button private"
        href="/private/{other_id}"
        aria-label="Private messages with {name}"
      >
        <Icon name={icons.lock}/>
        <span class="long">"Write privately to {name}"</span>
        // "Private" alone would read as if this conversation were.
        <span class="short">"Write" <br/> "privately"</span>
      </a>
    }
  </header>
}

// This has a line of its own, so that a long name can't crowd it out.
view LastActive(at: Moment?) {
  <p class="active">
    match at {
      some(moment) => <span>"Active " <RelativeTime at={moment} is_past={true}/></span>
      none => "Not active yet"
    }
  </p>
}

// Only the chaperone's page draws this, so nobody else's asks about concerns.
view ConcernLink(id: Text) {
  live raised = Server.concerns.in_conversation(id)
  live latest = @raised?.first()

  if @latest is some(concern) and concern.closed_at is none {
    <a class="button small danger" href="/concerns/{id}/{concern.number}">
      <Icon name={icons.flag}/>
      "Open concern"
    </a>
  } else {
    <a class="button small ghost" href="/conversations/{id}/concerns">
      <Icon name={icons.flag}/>
      if @latest is none { "Raise a concern" } else { "Concerns" }
    </a>
  }
}

// The chaperone's log opens where she left off, and never jumps past a message that she has yet to
// review. Each message's button is below it, so she has to pass the message to reach that.
view ReviewLog(id: Text, chat: Transcript) {
  live place = chat.progress.first_unreviewed else (chat.entries.last()?.number else 0) + 1

  task go_to_place {
    restart on @place

    await next_draw()
    Window.scroll_to("place")
  }

  <div class="log" tabindex="0" aria-label="Messages" role="log">
    <Entries id={id} chat={chat}/>
  </div>
}

view Entries(id: Text, chat: Transcript) {
  live first_unreviewed = chat.progress.first_unreviewed
  live may_review = shows_place(chat)

  <ol>
    if chat.span.earlier is some(start) {
      <li class="more"><a href="/conversations/{id}?start={start}">"Earlier messages"</a></li>
    }
    if chat.entries.is_empty() {
      <li class="empty">"Nobody has written yet."</li>
    }
    for i, entry in chat.entries {
      if entry.number == @first_unreviewed { <Place chat={chat}/> }
      <DayHeading at={entry.sent_at} previous={chat.entries.get(i - 1)?.sent_at}/>
      if entry.voice is :office {
        <li class="announcement">{entry.text}</li>
        continue
      }
      <Bubble
        class="from-{entry.voice.name}"
        author={entry.author}
        tag={entry.voice.name}
        text={entry.text}
        sent_at={entry.sent_at}
        is_mine={entry.is_mine}
      >
        if @may_review and entry.receipt is not none {
          <ReviewButton id={id} shown={chat.entries} through={entry.number}/>
        }
      </Bubble>
    }
    if chat.span.later is some(start) {
      <li class="more"><a href="/conversations/{id}?start={start}">"Later messages"</a></li>
    } else if @first_unreviewed is none {
      <Place chat={chat}/>
    }
  </ol>
}

// The line that shows how far the chaperone has got.
view Place(chat: Transcript) {
  if chat.progress.last_review is some(review) {
    <li id="place" class="place">
      <Icon name={icons.check_check}/>
      <span>"{review.chaperone} has reviewed up to here"</span>
      <RelativeTime at={review.at} is_past={true}/>
    </li>
  } else if chat.progress.first_unreviewed is not none {
    <li id="place" class="place unstarted">
      <span>"{chat.chaperone} will review from here"</span>
    </li>
  }
}

// Reviews the messages that are drawn above it, and none below.
view ReviewButton(id: Text, shown: [Entry], through: Int) {
  live receipts = shown.filter(entry => entry.number <= through).filter_map(entry => entry.receipt)
  live is_last = shown.all(entry => entry.number <= through or entry.receipt is none)

  <button
    class="small review"
    class.primary={@is_last}
    class.ghost={not @is_last}
    on.click={await Server.reviews.mark(id, @receipts)}
  >
    <Icon name={icons.check}/>
    "Mark {@receipts.size} reviewed, up to here"
  </button>
}
