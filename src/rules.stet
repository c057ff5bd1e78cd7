// The rules that every change has to follow, whichever mutation, job or sign-up made it. If one is
// broken, nothing is saved. `stet prove` shows that no change breaks one that has a
// `proved require`, and state.tests breaks each on purpose.
part of state

pub State is saved_state.Stored {
  keeps_members = true
  keeps_jobs = true
  staff_role = Role.librarian.rank()  // The lowest rank for an export that takes `Staff`.

  fn rules(before: State, after: State, edit tx: saved_state.Tx) {
    // A new table won't compile until it's listed here.
    State { names, suggestions: _, rounds } = after

    only_own_name = names.all_changes(before.names, (member_id, _, _) => member_id == tx.user_id)
    tx.guard_rule(
      "only a librarian can set someone else's name",
      only_own_name or roles.is_librarian(tx.role),
    )

    kept_authors = tx.keeps_rule(
      "only its author writes or withdraws a suggestion",
      only_authors_write(before, after, tx.user_id),
    )
    proved require kept_authors

    is_librarian = roles.is_librarian(tx.role)
    kept_librarians_rounds = tx.keeps_rule(
      "only a librarian runs a round",
      is_librarian or rounds.all_changes(before.rounds, (_, _, _) => false),
    )
    proved require kept_librarians_rounds

    kept_rounds_in_order = tx.keeps_rule(
      "rounds come one at a time, keep their minimum, and never reopen",
      rounds_go_in_order(before, after, tx.now),
    )
    proved require kept_rounds_in_order
  }
}

// In each rule, `old_row` is none for a row that's added, and `new_row` for one that's removed.

fn only_authors_write(before: State, after: State, user_id: Str) -> Bool {
  after.suggestions.all_changes(before.suggestions, (_, old_row, new_row) => {
    (old_row is none or old_row?.author_id == user_id)
      and (new_row is none or new_row?.author_id == user_id)
  })
}

fn rounds_go_in_order(before: State, after: State, now: Moment) -> Bool {
  after.rounds.all_changes(before.rounds, (number, old_row, new_row) => {
    round = new_row else return false
    previous = old_row else return number == before.latest_round() + 1 and before.may_start_round()
    before.is_open(number, now) and round.minimum == previous.minimum
  })
}
