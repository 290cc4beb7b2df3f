// The coordinator's list of concerns. For anyone else the query is refused.
import fields
import locale
import extra/data_table
import ../../src/concerns { Summary }
import ../../src/people
import ./concern_views { ConcernBadge }
import ./layout { Shell }
import ./namesakes { Accounts }

// What the table sorts and searches by.
data Row {
  path: Text,
  mentor: Text,
  student: Text,
  chaperone: Text,
  raised_at: Moment,
  closed_at: Moment?,
}

Row is fields.Fields

fn Row.of(concern: Summary, accounts: Accounts) -> Row {
  Row {
    path: path_of(concern),
    mentor: accounts.name_of(concern.mentor),
    student: accounts.name_of(concern.student),
    chaperone: accounts.name_of(concern.chaperone),
    raised_at: concern.raised_at,
    closed_at: concern.closed_at,
  }
}

fn path_of(concern: Summary) -> Text { "{concern.id}/{concern.number}" }

view ConcernsScreen() at "/concerns" in Shell {
  live listed = await Server.concerns.list()
  live everyone = await Server.people.list()
  live accounts = Accounts.of(@everyone)
  live columns = [
    data_table.column("mentor", "Mentor", cell_class: "wrap"),
    data_table.column("student", "Student", cell_class: "wrap", searchable: false),
    data_table.column("chaperone", "Chaperone", cell_class: "wrap", searchable: false),
    data_table.column("status", "Status", has_data: false),
    data_table.column("raised_at", "Raised", searchable: false),
    data_table.column("closed_at", "Closed", searchable: false),
  ]
  live table = data_table.table(@listed.map(it => Row.of(it, @accounts)), row => row.path, @columns)

  <title>"Concerns"</title>
  <main class="flow">
    <header>
      <hgroup>
        <h1>"Concerns"</h1>
        <p>"You see only the messages that a chaperone has attached."</p>
      </hgroup>
    </header>
    <data_table.Search table={@table} label="Search by mentor"/>
    <data_table.Table table={@table} label="Concerns" empty="No concern has been raised.">
      view cell(row, field) {
        concern = @listed.first_where(it => path_of(it) == row.path) else return
        match field {
          "mentor" => <a class="row-link" href="/concerns/{concern.id}/{concern.number}">
            {row.mentor}
          </a>
          "status" => <ConcernBadge concern={concern}/>
          "raised_at" => "{locale.date_time(row.raised_at)}"
          "closed_at" => if row.closed_at is some(at) { "{locale.date_time(at)}" }
          else => "{@table.cell_text(row, field)}"
        }
      }
    </data_table.Table>
    <data_table.Footer table={@table}/>
  </main>
}
