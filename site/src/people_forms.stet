// The dialogs in which a coordinator invites someone, or corrects a name.
import editing { Draft }
import widgets/dialog { Dialog }
import widgets/toasts
import ../../src/people { Account }
import ../../share/roles { Role }
import ./layout { Field }

pub view InviteDialog(on.close) {
  <Dialog aria-label="Invite someone" on.close={on.close()}>
    <h2>"Invite someone"</h2>
    <form
      on.submit={
        await Server.people.invite(form)
        toasts.show("The invitation is on its way.", kind: :success)
        on.close()
      }
    >
      <Field label="Their name" name="name" required autocomplete="off" autofocus/>
      <Field label="Their email" name="email" type="email" required autocomplete="off"/>
      <label>
        "Their role"
        <select name="role" value="student">
          for role in Role.all key role { <option value={role}>{describe(role)}</option> }
        </select>
      </label>
      <p class="muted">
        "A role can't be changed later. A coordinator can disable any other, including you."
      </p>
      <footer>
        <button type="button" on.click={on.close()}>"Cancel"</button>
        <button class="primary">"Send invitation"</button>
      </footer>
    </form>
  </Dialog>
}

table describe(role: Role) -> Str {
  :student     => "Student"
  :mentor      => "Mentor"
  :chaperone   => "Chaperone"
  :coordinator => "Coordinator, who can also chaperone"
}

pub view RenameDialog(account: Account, on.close) {
  var draft = Draft.of(account.name)

  <Dialog aria-label="Rename" on.close={on.close()}>
    <h2>"Rename {account.name}"</h2>
    <form
      edits={edit @draft}
      key={account.id}
      on.submit={
        await Server.people.rename(account.id, form)
        on.close()
      }
    >
      <Field label="Their name" value={edit @draft} required autofocus/>
      <footer>
        <button type="button" on.click={on.close()}>"Cancel"</button>
        <button class="primary">"Save"</button>
      </footer>
    </form>
  </Dialog>
}
