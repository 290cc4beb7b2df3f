// The list of conversations, which stays beside whichever is open. A phone shows one or the other.
import avatar { Avatar }
import icons { Icon }
import router
import widgets/relative_time { RelativeTime }
import ../../share/holds
import ../../share/roles { Role }
import ../../src/account
import ../../src/inbox { Preview, Summary }
import ../../src/private_messages { ThreadSummary }
import ./layout { Shell }
import ./pace_views { Meter, StatusLabel }
import ./status { Status }

pub view InboxLayout(children: view()) in Shell {
  live me = await Server.account.me()
  live summaries = await Server.inbox.list()
  live threads = await Server.private_messages.list()

  // A student's unread private message matters more to a chaperone than anything in her queue.
  live urgent_count = if @me.role.may_chaperone() { @threads.count(it => it.unread > 0) } else { 0 }

  if @me.is_on_hold {
    <main class="flow narrow"><h1>{holds.notice}</h1></main>
    return
  }

  <main class="inbox" class.at-home={router.segments().is_empty()}>
    <section class="rooms" aria-label="Conversations">
      <Threads title="New private messages" threads={@threads[..@urgent_count]}/>
      <h2>
        if @me.role.may_chaperone() { "Closest to stopping first" } else { "Your conversations" }
      </h2>
      if @summaries.is_empty() {
        <p class="empty">"You have no conversations yet. The fund's coordinator sets them up."</p>
      }
      <ul class="conversations">
        for summary in @summaries { <ConversationRow summary={summary} role={@me.role}/> }
      </ul>
      <Threads
        title={if @me.role is :student { "Private, with your chaperone" } else { "Private" }}
        threads={@threads[@urgent_count..]}
      />
    </section>
    children()
  </main>
}

view ConversationRow(summary: Summary, role: Role) {
  live is_open = router.segments().get(1) == summary.id
  live name = if role is :student { summary.mentor } else { summary.student }
  live status = Status.of_summary(summary)

  <li>
    <a href="/conversations/{summary.id}" aria-current={if @is_open { "page" }}>
      <Avatar name={@name}/>
      <div>
        if role.may_chaperone() {
          <p class="line">
            <b>{@name}</b>
            if summary.unreviewed > 0 {
              <span class="to-read">"{summary.unreviewed} to read"</span>
            }
          </p>
          <p class="preview">
            "with {summary.mentor}" if summary.is_ended { " (ended)" }
          </p>
        } else {
          <Latest name={@name} latest={summary.latest} unread={summary.unread}/>
        }
        if role is not :student and (@status is :on_hold or summary.standing.waiting > 0) {
          <p class="line"><Meter standing={summary.standing}/><StatusLabel status={@status}/></p>
        }
      </div>
    </a>
  </li>
}

view Threads(title: Str, threads: [ThreadSummary]) {
  if threads.is_empty() { return }

  <h2>{title}</h2>
  <ul class="threads private">
    for thread in threads {
      is_open = router.segments().get(1) == thread.other_id
      <li>
        <a href="/private/{thread.other_id}" aria-current={if is_open { "page" }}>
          <span class="lock"><Icon name={icons.lock}/></span>
          <div>
            <p class="line">
              <b>{thread.name}</b>
              if thread.unread > 0 { <span class="new">"{thread.unread} new"</span> }
            </p>
            // There's no preview, since someone may be looking over her shoulder.
            <p class="preview">
              if thread.is_open {
                "Only the two of you see this"
              } else {
                "From before the chaperone changed"
              }
            </p>
          </div>
        </a>
      </li>
    }
  </ul>
}

view Latest(name: Str, latest: Preview?, unread: Int) {
  <p class="line">
    <b>{name}</b>
    if unread > 0 {
      <span class="new">"{unread} new"</span>
    } else if latest is some(message) {
      <RelativeTime at={message.sent_at} is_past={true}/>
    }
  </p>
  <p class="preview">
    match latest {
      some(message) => "{if message.is_mine { "You: " } else { "" }}{message.text}"
      none => "No messages yet"
    }
  </p>
}
