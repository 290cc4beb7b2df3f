// The dialogs in which a coordinator chooses the people in a conversation.
import calls
import text_search
import widgets/combobox { Option, SearchableSelect }
import widgets/dialog { Dialog }
import widgets/toasts
import ../../src/pairs { Candidate, Candidates, Pair }
import ./namesakes { Accounts, Seats }

pub view PairDialog(candidates: Candidates, accounts: Accounts, on.close) {
  <Dialog aria-label="New pair" on.close={on.close()}>
    <h2>"New pair"</h2>
    // allow(unchecked-edit): The form adds a pair, and its fields start blank.
    <form
      on.submit={
        _ = await Server.pairs.add(form)
        toasts.show("They're paired, and can start writing.", kind: :success)
        on.close()
      }
    >
      <PersonField
        label="Student"
        name="student_id"
        people={candidates.students}
        accounts={accounts}
      />
      <PersonField label="Mentor" name="mentor_id" people={candidates.mentors} accounts={accounts}/>
      <PersonField
        label="Chaperone"
        name="chaperone_id"
        people={candidates.chaperones}
        accounts={accounts}
      />
      <footer>
        <button type="button" on.click={on.close()}>"Cancel"</button>
        <button class="primary">"Pair them"</button>
      </footer>
    </form>
  </Dialog>
}

pub view HandOverDialog(pair: Pair, chaperones: [Candidate], accounts: Accounts, on.close) {
  live decision = calls.deciding_on(pair.assignment)
  live seats = Seats.of(pair)
  live others = chaperones.filter(person => person.id != pair.assignment.chaperone_id)

  <Dialog aria-label="Change the chaperone" on.close={on.close()}>
    <h2>"Change the chaperone"</h2>
    <p>
      "{accounts.name_of(@seats.chaperone)} chaperones {accounts.name_of(@seats.student)} and {accounts.name_of(@seats.mentor)} now. They'll both be told of the change. The new chaperone reads the whole conversation and its concerns, but no earlier private messages."
    </p>
    <form
      on.submit={
        await Server.pairs.hand_over(@decision.seen, form)
        on.close()
      }
    >
      <PersonField label="New chaperone" name="chaperone_id" people={@others} accounts={accounts}/>
      <footer>
        <button type="button" on.click={on.close()}>"Cancel"</button>
        <button class="primary">"Hand over"</button>
      </footer>
    </form>
  </Dialog>
}

view PersonField(label: Str, name: HtmlName, people: [Candidate], accounts: Accounts) {
  var search = ""
  live matches = people.filter_map(person => {
    email = try accounts.get(person.id)?.email
    is_match = text_search.contains(person.name, @search) or text_search.contains(email, @search)
    if is_match { option_for(person, email) } else { none }
  })

  <div>
    <label>
      {label}
      <SearchableSelect
        name={name}
        options={@matches}
        no_options="Nobody matches. Invite them under People first."
        placeholder="Type a name or an email address"
        required
        on.search={@search = value}
      />
    </label>
  </div>
}

// Two people can have one name, so each is shown with their email address.
fn option_for(person: Candidate, email: Str) -> Option {
  load = person.conversations.with_noun("conversation", "conversations")
  Option { value: person.id, label: "{person.name}, {email} ({load})" }
}
