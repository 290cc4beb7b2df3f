// The rules about saved data. They run after every change, whichever mutation or job made it, and
// if one is broken nothing is saved. `proved require` has `stet prove` show that none can be.
part of state

pub State is saved_state.Stored {
  keeps_members = true
  keeps_jobs = true
  staff_role = coordinator_rank

  fn rules(before: State, after: State, edit tx: saved_state.Tx) {
    // A new table won't compile until it's listed here.
    State { people, conversations, messages, bookmarks, private_messages, read_marks } = after
    is_coordinator = tx.role >= coordinator_rank

    only_coordinators = people.all_changes(before.people, (_, _, _) => is_coordinator)
      and conversations.all_changes(before.conversations, (_, _, _) => is_coordinator)
    tx.guard_rule("only a coordinator changes people or pairs", only_coordinators)

    roles_stay = people.all_changes(before.people, (_, old_person, new_person) => {
      old_person is none or old_person?.role == new_person?.role
    })

    kept_roles = tx.keeps_rule("nobody is ever removed, or changes role", roles_stay)
    proved require kept_roles

    pairs_stay = conversations.all_changes(before.conversations, (_, old_row, new_row) => {
      earlier = old_row else return true
      new_row?.student_id == earlier.student_id
        and new_row?.mentor_id == earlier.mentor_id
        and (new_row?.is_ended == true or not earlier.is_ended)
    })

    kept_pairs = tx.keeps_rule("a conversation keeps its pair, and is never reopened", pairs_stay)
    proved require kept_pairs

    messages_stay = messages.all_changes(before.messages, (_, old_row, new_row) => {
      earlier = old_row else return true
      later = new_row else return false
      earlier == Message { ..later, review: none }
    })

    kept_messages = tx.keeps_rule("a message only ever changes by being reviewed", messages_stay)
    proved require kept_messages

    are_signed = messages.all_changes(before.messages, ((id, _), old_row, new_row) => {
      (none, some(message)) = (old_row, new_row) else return true
      message.author_id == tx.user_id
        and message.sent_at == tx.now
        and if message.voice is :office {
          is_coordinator
        } else {
          conversations.get(id)?.voice_of(tx.user_id) == message.voice
        }
    })

    kept_signed =
      tx.keeps_rule("nobody writes as someone else, or in another's conversation", are_signed)
    proved require kept_signed

    // The count is taken afterward, so a change that adds several messages can't get past it.
    within_count = messages.all_changes(before.messages, ((id, _), old_row, new_row) => {
      not is_sent_by_mentor(old_row, new_row)
        or messages.count_by(it => it.waiting, id) <= max_unreviewed
    })

    kept_count = tx.keeps_rule("a mentor never has more than six unreviewed messages", within_count)
    proved require kept_count

    within_week = messages.all_changes(before.messages, ((id, _), old_row, new_row) => {
      not is_sent_by_mentor(old_row, new_row)
        or before.messages
          .all_with_key(it => it.waiting, id)
          .values()
          .all(waiting => tx.now - waiting.sent_at < max_wait)
    })

    kept_week = tx.keeps_rule("a mentor can't send once a message has waited a week", within_week)
    proved require kept_week

    by_chaperone = messages.all_changes(before.messages, ((id, _), _, new_row) => {
      review = new_row?.review else return true
      review == Review { chaperone_id: tx.user_id, at: tx.now }
        and conversations.get(id)?.voice_of(tx.user_id) == :chaperone
    })

    kept_reviews = tx.keeps_rule("only a conversation's chaperone reviews it", by_chaperone)
    proved require kept_reviews

    in_order = messages.all_changes(before.messages, ((id, number), _, new_row) => {
      new_row?.review is none or not (after.first_unreviewed(id) is some(first) and first < number)
    })

    tx.guard_rule("a review skips no message", in_order)

    own_bookmarks = bookmarks.all_changes(before.bookmarks, ((_, id), _, _) => id == tx.user_id)
    tx.guard_rule("nobody moves someone else's bookmark", own_bookmarks)

    private_messages_stay = private_messages.all_old_rows(before.private_messages, _ => false)
    kept_private =
      tx.keeps_rule("a private message is never edited or deleted", private_messages_stay)
    proved require kept_private

    just_the_two = private_messages.all_changes(
      before.private_messages,
      ((student, chaperone, _), _, row) => {
        row?.author_id == tx.user_id
          and (tx.user_id == student or tx.user_id == chaperone)
          and after.is_chaperone_of(chaperone, student)
      },
    )
      and read_marks.all_changes(before.read_marks, ((student, chaperone), _, _) => {
        tx.user_id == student or tx.user_id == chaperone
      })

    tx.guard_rule("only a student and her chaperone write in their thread", just_the_two)
  }

  // These are also tested on the rows that a new release starts with.
  fn invariants(before: State, after: State, edit checks: saved_state.Checks) {
    State { people, conversations, .. } = after

    seats_fit = conversations.all_new_values(
      before.conversations,
      it => (it.student_id, it.mentor_id, it.chaperone_id),
      ((student, mentor, chaperone)) => people.get(student)?.role == :student
        and people.get(mentor)?.role == :mentor
        and people.get(chaperone)?.role.may_chaperone() == true,
    )
    checks.guard_rule("a conversation has a student, a mentor and a chaperone", seats_fit)
  }
}

fn is_sent_by_mentor(old_row: Message?, new_row: Message?) -> Bool {
  old_row is none and new_row?.voice == :mentor
}
