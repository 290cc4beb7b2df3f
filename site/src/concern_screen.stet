// One concern, as its chaperone or a coordinator sees it.
import icons { Icon }
import widgets/dialog
import ../../share/limits { max_notes }
import ../../src/concerns { Details, Summary }
import ../../src/people
import ./closing_form { ClosingDialog }
import ./concern_views { Byline, ConcernBadge, NoteItem }
import ./layout { Shell }
import ./namesakes { Accounts }
import ./note_form { NoteForm, hold_warning }

view ConcernScreen(id: Text, number: Int) at "/concerns/{id}/{number}" in Shell {
  live details = await Server.concerns.open(id, number)

  // The title names nobody, since it stays in the browser's history.
  <title>"Concern"</title>
  if @details.deciding is not none {
    <WithAddresses details={@details}/>
  } else {
    <Concern details={@details} accounts={Accounts.of([])}/>
  }
}

view WithAddresses(details: Details) {
  live everyone = Server.people.list()

  <Concern details={details} accounts={Accounts.of(@everyone else [])}/>
}

view Concern(details: Details, accounts: Accounts) {
  live concern = details.summary
  live may_add = details.is_chaperone and details.outcome is none
  var is_closing = false

  <main class="flow concern">
    <header>
      <h1>"Concern about {accounts.name_of(@concern.mentor)}"</h1>
      <ConcernBadge concern={@concern}/>
    </header>
    if details.is_chaperone {
      <p class="row">
        <a href="/conversations/{@concern.id}">"Back to the conversation"</a>
        <a href="/conversations/{@concern.id}/concerns">"All of its concerns"</a>
      </p>
    }
    <People concern={@concern} accounts={accounts}/>
    if @concern.hold is some(hold) {
      <div class="alert" class.danger={details.outcome is none}>
        <Byline stamp={hold} accounts={accounts} did="turned on the hold"/>
      </div>
    } else if @may_add {
      <HoldButton concern={@concern} mentor={accounts.name_of(@concern.mentor)}/>
    }
    <ol class="notes">
      for note in details.notes {
        <NoteItem concern={@concern} note={note} accounts={accounts}/>
      }
    </ol>
    if details.outcome is some(outcome) {
      <section class="outcome">
        <h2>"Outcome"</h2>
        <Byline stamp={outcome.stamp} accounts={accounts} did="closed this concern"/>
        <p class="text">{outcome.text}</p>
      </section>
    }
    if details.deciding is some(deciding) {
      if details.outcome is none {
        <p><button class="primary" on.click={@is_closing = true}>"Close this concern…"</button></p>
      }
      if @is_closing {
        <ClosingDialog
          details={details}
          deciding={deciding}
          accounts={accounts}
          on.close={@is_closing = false}
        />
      }
    }
    if @may_add { <AddNote concern={@concern} count={details.notes.size}/> }
  </main>
}

view People(concern: Summary, accounts: Accounts) {
  <dl class="seats">
    <div><dt>"Student"</dt><dd>{accounts.name_of(concern.student)}</dd></div>
    <div><dt>"Mentor"</dt><dd>{accounts.name_of(concern.mentor)}</dd></div>
    <div><dt>"Chaperone"</dt><dd>{accounts.name_of(concern.chaperone)}</dd></div>
  </dl>
}

view HoldButton(concern: Summary, mentor: Text) {
  action turn_on() {
    skip if running

    if await dialog.confirm(
      "Put {mentor} on hold?",
      detail: hold_warning(mentor),
      accept: "Turn on the hold",
      is_destructive: true,
    ) {
      await Server.concerns.turn_on_hold(concern.id, concern.number)
    }
  }

  <p><button on.click={turn_on()}><Icon name={icons.hand}/>"Put {mentor} on hold…"</button></p>
}

view AddNote(concern: Summary, count: Int) {
  // A new form takes the place of one that has been sent, with nothing ticked.
  var sent_count = 0

  <section>
    <h2>"Add a note"</h2>
    if count >= max_notes {
      <p>"This concern has {max_notes} notes, which is as many as one can have."</p>
    } else {
      <NoteForm
        key={@sent_count}
        id={concern.id}
        student={concern.student.name}
        mentor={concern.mentor.name}
        on.send={
          await Server.concerns.add_note(concern.id, concern.number, value.text, value.attached)
          @sent_count += 1
        }
      >
        <footer><button class="primary">"Add the note"</button></footer>
      </NoteForm>
    }
  </section>
}
