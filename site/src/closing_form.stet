// The dialog in which a coordinator closes a concern.
import calls
import widgets/dialog { AlertDialog }
import widgets/toasts
import ../../src/concerns { Deciding, Details }
import ./concern_views { NoteItem }
import ./namesakes { Accounts }

// It stays open if the closing is refused, even by another's, so that she keeps what she wrote.
pub view ClosingDialog(details: Details, deciding: Deciding, accounts: Accounts, on.close) {
  live decision = calls.deciding_on(deciding.basis)
  var notes_behind = details.notes.size

  <AlertDialog class="closing" aria-label="Close this concern" on.close={on.close()}>
    <h2>"Close this concern"</h2>
    if details.outcome is some(outcome) {
      <p class="alert warning" role="status">
        "{accounts.name_of(outcome.stamp.by)} has already closed this concern."
      </p>
    } else {
      <p class="alert" class.warning={deciding.basis.ends_hold} role="status">
        {effect(deciding, accounts.name_of(details.summary.mentor))}
      </p>
    }
    // The dialog covers the concern, so a note that arrives now wouldn't otherwise be on her
    // screen.
    if details.notes.size > @notes_behind {
      <h3>"Added since you opened this"</h3>
      <ol class="notes">
        for note in details.notes[@notes_behind..] {
          <NoteItem concern={details.summary} note={note} accounts={accounts}/>
        }
      </ol>
    }
    <form
      data-never-store=""
      on.submit={
        await Server.concerns.close(@decision.seen, form)
        toasts.show("The concern is closed.", kind: :success)
        on.close()
      }
    >
      <div>
        <label>
          "Outcome" <textarea name="outcome" rows="4" autocomplete="off" required></textarea>
        </label>
        <small class="muted">"The chaperone will read this. A concern can't be reopened."</small>
      </div>
      <footer>
        <button type="button" on.click={on.close()}>"Cancel"</button>
        <button class="primary" disabled={details.outcome is not none}>"Close the concern"</button>
      </footer>
    </form>
  </AlertDialog>
}

fn effect(deciding: Deciding, mentor: Str) -> Text {
  if deciding.basis.ends_hold {
    "Closing this will end {mentor}'s hold. They'll be able to write again, and to read whatever was written meanwhile."
  } else if deciding.stays_on_hold {
    "{mentor} stays on hold, because another open concern has a hold."
  } else {
    "{mentor} isn't on hold, and closing this won't change that."
  }
}
