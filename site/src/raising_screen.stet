// Where a chaperone raises a concern on a conversation, and finds its earlier ones.
import locale
import router
import widgets/toasts
import ../../src/concerns
import ../../src/conversations
import ./concern_views { ConcernBadge }
import ./layout { Shell }
import ./note_form { NewNote, NoteForm, hold_warning }

view RaisingScreen(id: Text) at "/conversations/{id}/concerns" in Shell {
  live raised = await Server.concerns.in_conversation(id)
  live chat = await Server.conversations.open(id, none)

  fn raise(note: NewNote) {
    number = await Server.concerns.raise(id, note.text, note.attached, note.with_hold)
    toasts.show("Your concern has been raised.", kind: :success)
    router.push("/concerns/{id}/{number}")
  }

  <title>"Concerns"</title>
  <main class="flow concern">
    <header>
      <h1>"Concerns about {@chat.student} and {@chat.mentor}"</h1>
      <a href="/conversations/{id}">"Back to the conversation"</a>
    </header>
    if not @raised.is_empty() {
      <ul class="list">
        for concern in @raised key concern.number {
          <li>
            <a href="/concerns/{id}/{concern.number}">
              "Raised {locale.date_time(concern.raised_at)}"
            </a>
            <ConcernBadge concern={concern}/>
          </li>
        }
      </ul>
    }
    if @raised.all(concern => concern.closed_at is not none) {
      <section>
        <h2>"Raise a concern"</h2>
        <NoteForm
          id={id}
          student={@chat.student}
          mentor={@chat.mentor}
          on.send={await raise(value)}
        >
          <div>
            <label><input type="checkbox" name="with_hold"/> "Put {@chat.mentor} on hold"</label>
            <small class="muted">{hold_warning(@chat.mentor)}</small>
          </div>
          <footer><button class="primary">"Raise the concern"</button></footer>
        </NoteForm>
      </section>
    }
  </main>
}
