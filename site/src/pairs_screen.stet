// The coordinator's list of conversations. For anyone else the query is refused.
import calls
import fields
import icons { Icon }
import extra/data_table { DataTable }
import widgets/dialog
import widgets/menus
import widgets/relative_time { RelativeTime }
import ../../src/pairs { Assignment, Pair }
import ../../src/people
import ./layout { Shell }
import ./namesakes { Accounts, Seats }
import ./pace_views { Meter }
import ./pair_badges { Badges, Filter, badges_of, filters_of }
import ./pairs_forms { HandOverDialog, PairDialog }

// What the table sorts, searches and filters by.
data Row {
  id: Text,
  student: Text,
  mentor: Text,
  chaperone: Text,
  waiting: Int,
  status: List<Filter>,
  last_review: Moment?,
}

Row is fields.Fields

fn Row.of(pair: Pair, accounts: Accounts) -> Row {
  Seats { student, mentor, chaperone } = Seats.of(pair)
  Row {
    id: pair.id,
    student: accounts.name_of(student),
    mentor: accounts.name_of(mentor),
    chaperone: accounts.name_of(chaperone),
    waiting: pair.standing.waiting,
    status: filters_of(pair, accounts),
    last_review: pair.last_review,
  }
}

view PairsScreen() at "/pairs" in Shell {
  live listed = await Server.pairs.list()
  live candidates = await Server.pairs.candidates()
  live everyone = await Server.people.list()
  live accounts = Accounts.of(@everyone)
  live columns = [
    data_table.column("student", "Student", cell_class: "wrap"),
    data_table.column("mentor", "Mentor", cell_class: "wrap"),
    data_table.column("chaperone", "Chaperone", filter: true, cell_class: "wrap"),
    data_table.column("waiting", "Mentor's unreviewed"),
    data_table.column("status", "Status", filter: true),
    data_table.column("last_review", "Last review"),
    data_table.actions_column("Actions"),
  ]
  live table =
    data_table.table(@listed.map(pair => Row.of(pair, @accounts)), row => row.id, @columns)
  var is_pairing = false
  var handing_over_id: Text? = none

  <title>"Pairs"</title>
  <main class="flow">
    <header>
      <hgroup>
        <h1>"Pairs"</h1>
        <p>"You see whether each chaperone is keeping up, but not what anyone writes."</p>
      </hgroup>
      <button class="primary" on.click={@is_pairing = true}>
        <Icon name={icons.plus}/>
        "New pair"
      </button>
    </header>
    <DataTable
      table={@table}
      label="Pairs"
      empty="Nobody is paired yet. Invite a student and a mentor under People, and then pair them here."
    >
      view cell(row, field) {
        pair = @listed.first_where(it => it.id == row.id) else return
        match field {
          "waiting" => <Meter standing={pair.standing}/>
          "status" => <Badges badges={badges_of(pair, @accounts)}/>
          "actions" => <PairActions
            assignment={pair.assignment}
            student={row.student}
            mentor={row.mentor}
            on.hand_over={@handing_over_id = pair.id}
          />
          "last_review" => if row.last_review is some(at) {
            <RelativeTime at={at} is_past={true}/>
          } else {
            "Not yet"
          }
          else => "{@table.cell_text(row, field)}"
        }
      }
    </DataTable>
    if @is_pairing {
      <PairDialog candidates={@candidates} accounts={@accounts} on.close={@is_pairing = false}/>
    }
    if @listed.first_where(pair => pair.id == @handing_over_id) is some(pair) {
      <HandOverDialog
        key={pair.id}
        pair={pair}
        chaperones={@candidates.chaperones}
        accounts={@accounts}
        on.close={@handing_over_id = none}
      />
    }
  </main>
}

view PairActions(assignment: Assignment, student: Text, mentor: Text, on.hand_over) {
  live decision = calls.deciding_on(assignment)

  action end() {
    skip if running

    question = "End the pairing of {student} and {mentor}?"
    detail = "{mentor} will no longer be able to read or write in it. {student} keeps it, and can still write to her chaperone. This can't be undone."
    if await dialog.confirm(question, detail: detail, accept: "End it", is_destructive: true) {
      await Server.pairs.end(@decision.seen)
    }
  }

  <menus.Menu class="ghost icon small" aria-label="Actions for {student} and {mentor}">
    view label() { <Icon name={icons.ellipsis}/> }
    <menus.MenuItem on.click={on.hand_over()}>"Change the chaperone…"</menus.MenuItem>
    if not assignment.is_ended {
      <menus.MenuItem on.click={end()}>"End the pairing…"</menus.MenuItem>
    }
  </menus.Menu>
}
