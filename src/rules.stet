// The rules that every change has to follow, whichever mutation, job or sign-up made it. If one is
// broken, nothing is saved. `stet prove` shows that no change breaks one that has a
// `proved require`, and state.tests breaks each on purpose.
part of state

pub State is saved_state.Stored {
  keeps_members = true
  keeps_jobs = true
  staff_role = Role.librarian.rank()  // The lowest rank for an export that takes `Staff`.

  fn rules(before: State, after: State, edit tx: saved_state.Tx) {
    // A new table won't compile until it's listed here.
    State { names, suggestions: _ } = after

    only_own_name = names.all_changes(before.names, (member_id, _, _) => member_id == tx.user_id)
    tx.guard_rule(
      "only a librarian can set someone else's name",
      only_own_name or roles.is_librarian(tx.role),
    )

    kept_authors = tx.keeps_rule(
      "only its author writes or withdraws a suggestion",
      only_authors_write(before, after, tx.user_id),
    )
    proved require kept_authors
  }
}

// In each rule, `was` is none for a row that's added, and `now` is none for one that's removed.

fn only_authors_write(before: State, after: State, user_id: Str) -> Bool {
  after.suggestions.all_changes(before.suggestions, (_, was, now) => {
    (was is none or was?.author_id == user_id) and (now is none or now?.author_id == user_id)
  })
}
