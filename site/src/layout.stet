// What the screens share.
import avatar { Avatar }
import icons { Icon }
import router
import widgets/dialog
import widgets/menus
import widgets/toasts
import ../../src/account { Me }
import ../../src/concerns
import ../../src/private_messages { ThreadSummary }
import ./sign_in { SignInAgain }

// Goes around every screen.
pub view Layout(children: view()) {
  <title>"Sambamba"</title>
  if Server.session_ended { <SignInAgain/> }

  // An invisible screen keeps its typing and its scroll position.
  <div class.signed-out={Server.session_ended}>children()</div>
  <dialog.ConfirmDialog/>
  <toasts.ToastList/>

  // The last title wins, and the screen's may be private.
  if Server.session_ended { <title>"Sign in again"</title> }
}

// Goes around the short screens that need no account.
pub view NarrowLayout(children: view()) in Layout {
  <main class="flow narrow"><Brand/>children()</main>
}

// Goes around the screens that need an account, and keeps them up to date.
pub view Shell(children: view()) in Layout {
  live me = await Server.account.me()
  live threads = await Server.private_messages.list()

  task live { await Server.follow_changes() }

  <div class="shell">
    <header>
      <Brand/>
      if @me.role is :coordinator { <CoordinatorNav shows_inbox={has_inbox(@me, @threads)}/> }
      <AccountMenu me={@me}/>
    </header>
    children()
  </div>
}

pub view Brand() {
  <a class="brand" href="/"><Icon name={icons.footprints}/>"Sambamba"</a>
}

// A private thread outlasts a handover, so someone with no conversations may still have one to
// read.
pub fn has_inbox(me: Me, threads: [ThreadSummary]) -> Bool {
  me.has_conversations or not threads.is_empty()
}

view CoordinatorNav(shows_inbox: Bool) {
  live section = router.segments().first() else ""
  live open_concerns = Server.concerns.open_count()

  <nav>
    if shows_inbox {
      <a
        href="/"
        aria-current={if @section is not "concerns" | "pairs" | "people" | "account" { "page" }}
      >
        <Icon name={icons.messages_square}/>
        "Conversations"
      </a>
    }
    <a href="/concerns" aria-current={if @section == "concerns" { "page" }}>
      <Icon name={icons.flag}/>
      "Concerns"
      if @open_concerns is some(count) and count > 0 {
        " " <span class="badge danger">"{count}" <span class="sr-only">" open"</span></span>
      }
    </a>
    <a href="/pairs" aria-current={if @section == "pairs" { "page" }}>
      <Icon name={icons.handshake}/>
      "Pairs"
    </a>
    <a href="/people" aria-current={if @section == "people" { "page" }}>
      <Icon name={icons.users}/>
      "People"
    </a>
  </nav>
}

view AccountMenu(me: Me) {
  <div class="row end">
    <menus.Menu class="ghost account-button" aria-label="Your account">
      view label() {
        <Avatar name={me.name}/>
        <span class="wide-only">{me.name}</span>
        <Icon name={icons.chevron_down}/>
      }
      <menus.MenuLink href="/account">"Change your password"</menus.MenuLink>
      <menus.MenuItem on.click={Server.sign_out("/")}>"Sign out"</menus.MenuItem>
    </menus.Menu>
  </div>
}

// An input and its label. If what's typed is refused, Stet puts the reason after the label, inside
// the div.
pub view Field(label: Str, ...input) {<div><label>{label} <input .../></label></div>}
