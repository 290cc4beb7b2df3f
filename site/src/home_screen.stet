// What's beside the list of conversations until one is opened.
import icons { Icon }
import router
import ../../src/account
import ../../src/inbox { Summary }
import ../../src/private_messages
import ./inbox_layout { InboxLayout }
import ./layout { has_inbox }
import ./status { Status }

view HomeScreen() at "/" in InboxLayout {
  live me = await Server.account.me()
  live summaries = await Server.inbox.list()
  live threads = await Server.private_messages.list()

  // A coordinator with nothing to read starts at the pairs.
  task go_to_pairs {
    run while @me.role is :coordinator and not has_inbox(@me, @threads)

    router.replace("/pairs")
  }

  <article class="home">
    <h1>"Karibu, {@me.name}"</h1>
    match @me.role {
      :student => <StudentGuide/>
      :mentor => <MentorGuide/>
      :chaperone | :coordinator => <ChaperoneGuide summaries={@summaries}/>
    }
  </article>
}

view StudentGuide() {
  <ul class="guide">
    <Point icon={icons.message_circle} title="You can always write">
      "Ask your mentor about school, exams or your plans, whenever you like."
    </Point>
    <Point icon={icons.eye} title="Your chaperone reads along">
      "If she falls behind, your mentor has to wait for her before replying. That's never your fault."
    </Point>
    <Point icon={icons.lock} title="You can tell her anything">
      "If something worries you, write to your chaperone privately. Your mentor can't see it, or tell that you did."
    </Point>
    <Point icon={icons.smartphone} title="Sharing a phone?">
      "Sign out when you've finished, from the menu at the top."
    </Point>
  </ul>
}

view MentorGuide() {
  <ul class="guide">
    <Point icon={icons.eye} title="A chaperone reads along">
      "She's on the fund's staff. A line in each conversation shows how far she has got."
    </Point>
    <Point icon={icons.circle_pause} title="Six messages, or one week">
      "Once six of your messages are unreviewed, or one has waited a week, you can't send more until she catches up. Your student can still write."
    </Point>
  </ul>
}

view ChaperoneGuide(summaries: [Summary]) {
  live paused = summaries.count(it => Status.apart_from_hold(it) is :paused(_))

  <dl class="stats">
    <div><dt>"Paused"</dt><dd class.danger={@paused > 0}>"{@paused}"</dd></div>
    <div><dt>"Messages to read"</dt><dd>"{summaries.sum(it => it.unreviewed)}"</dd></div>
    <div>
      <dt>"Caught up"</dt>
      <dd>"{summaries.count(it => it.unreviewed == 0)} of {summaries.size}"</dd>
    </div>
  </dl>
  if summaries.first_where(summary => summary.unreviewed > 0) is some(next) {
    <a class="button primary" href="/conversations/{next.id}">
      "Read {next.student} and {next.mentor}"
    </a>
  }
  <ul class="guide">
    <Point icon={icons.check_check} title="Mark how far you've got">
      "Press the button under the last message that you've read. Anything below it stays unreviewed."
    </Point>
    <Point icon={icons.circle_pause} title="Mentors wait for you">
      "A mentor can't send once six of their messages are unreviewed, or one has waited a week."
    </Point>
  </ul>
}

view Point(icon: icons.Drawing, title: Str, children: view()) {
  <li><Icon name={icon}/><div><h2>{title}</h2><p>children()</p></div></li>
}
