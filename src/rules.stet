// The rules that every change has to follow, whichever mutation, job or sign-up made it. If one is
// broken, nothing is saved. `stet prove` shows that no change breaks one that has a
// `proved require`, and state.tests breaks each on purpose.
//
// Each group below is a heading in NOTES.md. Its file lists its rules by their numbers there, and
// then has their conditions. NOTES.md's other rules aren't about what's saved. Those on who may
// read what are kept by access.stet and ballots.stet, and those on public computers by the page.
//
// In a condition, `all_changes` gives each changed row's key, the row as it was, and the row as it
// is. The first row is none if it was added, and the second if it was removed.
part of state

pub State is saved_state.Stored {
  keeps_members = true
  keeps_jobs = true
  staff_role = Role.librarian.rank()  // The lowest rank for an export that takes `Staff`.

  fn rules(before: State, after: State, edit tx: saved_state.Tx) {
    // A new table won't compile until it's listed here, so that it isn't left without rules.
    State {
      names: _,
      suggestions: _,
      rounds: _,
      dealt: _,
      ballots: _,
      sealed: _,
      publications: _,
      replies: _,
      hidden: _,
      library_cards: _,
      library_card_owners: _,
      slips: _,
      without_email: _,
    } = after

    // This says nothing itself. But only a function that has a `proved require` passes on those of
    // the functions that it calls, for each mutation and job to prove (`stet doc SPEC.18.2`).
    proved require true

    keep_account_rules(before, after, edit tx)       // Accounts
    keep_suggestion_rules(before, after, edit tx)    // Suggestions
    keep_voting_rules(before, after, edit tx)        // Dealing and answering
    keep_round_rules(before, after, edit tx)         // Rounds
    keep_result_rules(before, after, edit tx)        // Results
    keep_library_card_rules(before, after, edit tx)  // Library cards and slips
  }
}
