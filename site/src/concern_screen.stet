// One concern, as its chaperone or a coordinator sees it.
import ../../src/concerns { Details, Summary }
import ../../src/people
import ./concern_views { Byline, ConcernBadge, NoteItem, name_of }
import ./layout { Shell }
import ./namesakes { Accounts }

view ConcernScreen(id: Text, number: Int) at "/concerns/{id}/{number}" in Shell {
  live details = await Server.concerns.open(id, number)

  // The title names nobody, since it stays in the browser's history.
  <title>"Concern"</title>
  if @details.deciding is not none {
    <WithAddresses details={@details}/>
  } else {
    <Concern details={@details} accounts={Accounts()}/>
  }
}

view WithAddresses(details: Details) {
  live everyone = Server.people.list()

  <Concern
    details={details}
    accounts={Map.of(@everyone else [], account => (account.id, account))}
  />
}

view Concern(details: Details, accounts: Accounts) {
  live concern = details.summary

  <main class="flow concern">
    <header>
      <h1>"Concern about {name_of(accounts, @concern.mentor)}"</h1>
      <ConcernBadge concern={@concern}/>
    </header>
    <People concern={@concern} accounts={accounts}/>
    if @concern.hold is some(hold) {
      <div class="alert" class.danger={details.outcome is none}>
        <Byline stamp={hold} accounts={accounts} did="turned on the hold"/>
      </div>
    }
    <ol class="notes">
      for note in details.notes {
        <NoteItem concern={@concern} note={note} accounts={accounts}/>
      }
    </ol>
    if details.outcome is some(outcome) {
      <section class="outcome">
        <h2>"Outcome"</h2>
        <Byline stamp={outcome.stamp} accounts={accounts} did="closed this concern"/>
        <p class="text">{outcome.text}</p>
      </section>
    }
  </main>
}

view People(concern: Summary, accounts: Accounts) {
  <dl class="seats">
    <div><dt>"Student"</dt><dd>{name_of(accounts, concern.student)}</dd></div>
    <div><dt>"Mentor"</dt><dd>{name_of(accounts, concern.mentor)}</dd></div>
    <div><dt>"Chaperone"</dt><dd>{name_of(accounts, concern.chaperone)}</dd></div>
  </dl>
}
