// The coordinator's list of conversations. For anyone else the query is refused.
import icons { Icon }
import extra/data_table { DataTable }
import ../../src/pairs
import ./layout { Shell }
import ./pairs_forms { PairDialog }

view PairsScreen() at "/pairs" in Shell {
  live all_pairs = await Server.pairs.list()
  live candidates = await Server.pairs.candidates()
  live columns = [
    data_table.column("student", "Student"),
    data_table.column("mentor", "Mentor"),
    data_table.column("chaperone", "Chaperone", filter: true),
  ]
  live table = data_table.table(@all_pairs, pair => pair.id, @columns)
  var is_pairing = false

  <title>"Pairs"</title>
  <main class="flow">
    <header>
      <hgroup>
        <h1>"Pairs"</h1>
        <p>"You see whether each chaperone is keeping up, but not what anyone writes."</p>
      </hgroup>
      <button class="primary" on.click={@is_pairing = true}>
        <Icon name={icons.plus}/>
        "New pair"
      </button>
    </header>
    <DataTable
      table={@table}
      label="Pairs"
      empty="Nobody is paired yet. Invite a student and a mentor under People, and then pair them here."
    />
    if @is_pairing {
      <PairDialog candidates={@candidates} on.close={@is_pairing = false}/>
    }
  </main>
}
