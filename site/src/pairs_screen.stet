// The coordinator's list of conversations. For anyone else the query is refused.
import fields
import icons { Icon }
import extra/data_table { DataTable }
import widgets/relative_time { RelativeTime }
import ../../src/pairs { Pair }
import ./layout { Shell }
import ./pace_views { Meter, Outlook }
import ./pairs_forms { PairDialog }

// What the table sorts, searches and filters by.
data Row {
  id: Text,
  student: Text,
  mentor: Text,
  chaperone: Text,
  waiting: Int,
  status: Status,
  last_review: Moment?,
}

Row is fields.Fields

type Status = paused | waiting | caught_up

fn status_of(pair: Pair) -> Status {
  if pair.standing.pause is not none { return :paused }
  if pair.unreviewed > 0 { :waiting } else { :caught_up }
}

fn Row.of(pair: Pair) -> Row {
  Pair { id, student, mentor, chaperone, standing, last_review, .. } = pair
  Row {
    id,
    student,
    mentor,
    chaperone,
    waiting: standing.waiting,
    status: status_of(pair),
    last_review,
  }
}

view PairsScreen() at "/pairs" in Shell {
  live all_pairs = await Server.pairs.list()
  live candidates = await Server.pairs.candidates()
  live columns = [
    data_table.column("student", "Student"),
    data_table.column("mentor", "Mentor"),
    data_table.column("chaperone", "Chaperone", filter: true),
    data_table.column("waiting", "Mentor's unreviewed"),
    data_table.column("status", "Status", filter: true),
    data_table.column("last_review", "Last review"),
  ]
  live table = data_table.table(@all_pairs.map(Row.of), row => row.id, @columns)
  var is_pairing = false

  <title>"Pairs"</title>
  <main class="flow">
    <header>
      <hgroup>
        <h1>"Pairs"</h1>
        <p>"You see whether each chaperone is keeping up, but not what anyone writes."</p>
      </hgroup>
      <button class="primary" on.click={@is_pairing = true}>
        <Icon name={icons.plus}/>
        "New pair"
      </button>
    </header>
    <DataTable
      table={@table}
      label="Pairs"
      empty="Nobody is paired yet. Invite a student and a mentor under People, and then pair them here."
    >
      view cell(row, field) {
        pair = @all_pairs.first_where(it => it.id == row.id) else return
        match field {
          "waiting" => <Meter standing={pair.standing}/>
          "status" if pair.standing.waiting > 0 => <Outlook standing={pair.standing}/>
          "status" if pair.unreviewed > 0 => "{pair.unreviewed} from the student to read"
          "last_review" => if row.last_review is some(at) {
            <RelativeTime at={at} is_past={true}/>
          } else {
            "Not yet"
          }
          else => "{@table.cell_text(row, field)}"
        }
      }
    </DataTable>
    if @is_pairing {
      <PairDialog candidates={@candidates} on.close={@is_pairing = false}/>
    }
  </main>
}
