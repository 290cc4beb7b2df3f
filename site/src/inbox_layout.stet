// The list of conversations, which stays beside whichever is open. A phone shows one or the other.
import avatar { Avatar }
import router
import widgets/relative_time { RelativeTime }
import ../../src/account
import ../../src/inbox { Preview, Summary }
import ../../share/roles { Role }
import ./layout { Shell }
import ./pace_views { Meter, Outlook }

pub view InboxLayout(children: view()) in Shell {
  live me = await Server.account.me()
  live summaries = await Server.inbox.list()

  <main class="inbox" class.at-home={router.segments().is_empty()}>
    <section class="rooms" aria-label="Conversations">
      <h2>
        if @me.role.may_chaperone() { "Closest to stopping first" } else { "Your conversations" }
      </h2>
      if @summaries.is_empty() {
        <p class="empty">"You have no conversations yet. The fund's coordinator sets them up."</p>
      }
      <ul class="conversations">
        for summary in @summaries { <ConversationRow summary={summary} role={@me.role}/> }
      </ul>
    </section>
    children()
  </main>
}

view ConversationRow(summary: Summary, role: Role) {
  live is_open = router.segments().get(1) == summary.id
  live name = if role is :student { summary.mentor } else { summary.student }

  <li>
    <a href="/conversations/{summary.id}" aria-current={if @is_open { "page" }}>
      <Avatar name={@name}/>
      <div>
        if role.may_chaperone() {
          <p class="line">
            <b>{@name}</b>
            if summary.unreviewed > 0 {
              <span class="to-read">"{summary.unreviewed} to read"</span>
            }
          </p>
          <p class="preview">"with {summary.mentor}"</p>
        } else {
          <Latest name={@name} latest={summary.latest}/>
        }
        if role is not :student and summary.standing.waiting > 0 {
          <p class="line">
            <Meter standing={summary.standing}/><Outlook standing={summary.standing}/>
          </p>
        }
      </div>
    </a>
  </li>
}

view Latest(name: Str, latest: Preview?) {
  <p class="line">
    <b>{name}</b>
    if latest is some(message) { <RelativeTime at={message.sent_at} is_past={true}/> }
  </p>
  <p class="preview">
    match latest {
      some(message) => "{if message.is_mine { "You: " } else { "" }}{message.text}"
      none => "No messages yet"
    }
  </p>
}
