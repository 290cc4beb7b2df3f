// The rules about saved data. They run after every change, whichever mutation or job made it, and
// if one is broken nothing is saved. `proved require` has `stet prove` show that none can be.
part of state

pub State is saved_state.Stored {
  keeps_members = true
  keeps_jobs = true
  staff_role = coordinator_rank

  fn rules(before: State, after: State, edit tx: saved_state.Tx) {
    // A new table won't compile until it's listed here.
    State { people } = after
    is_coordinator = tx.role >= coordinator_rank

    only_coordinators = people.all_changes(before.people, (_, _, _) => is_coordinator)
    tx.guard_rule("only a coordinator adds or changes people", only_coordinators)

    roles_stay = people.all_changes(before.people, (_, old_person, new_person) => {
      old_person is none or new_person is none or old_person?.role == new_person?.role
    })

    kept_roles = tx.keeps_rule("nobody's role ever changes", roles_stay)
    proved require kept_roles
  }
}
