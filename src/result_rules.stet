// The rules about results, replies and hiding, and then their conditions.
part of state

fn keep_result_rules(before: State, after: State, edit tx: saved_state.Tx) {
  is_librarian = roles.is_librarian(tx.role)

  // Rules 18 and 19
  kept_results = tx.keeps_rule(
    "results are published once, after their round, and are what the answers add up to",
    results_are_true(before, after, tx.now),
  )
  proved require kept_results

  // Rule 19
  kept_ballots_round = tx.keeps_rule(
    "an answer is saved with the round that it was given in",
    ballots_name_their_round(before, after),
  )
  proved require kept_ballots_round

  // Rule 20
  kept_replies = tx.keeps_rule(
    "only a librarian replies, and only to a published rank",
    only_librarians_reply(before, after, is_librarian),
  )
  proved require kept_replies

  // Rule 21
  kept_hiding = tx.keeps_rule(
    "only a librarian hides or shows a suggestion, and only one that's in published results",
    only_librarians_hide(before, after, is_librarian),
  )
  proved require kept_hiding
}

fn results_are_true(before: State, after: State, now: Moment) -> Bool {
  after.publications.all_changes(before.publications, (number, old_row, new_row) => {
    has_ended = before.rounds.has(number) and not before.is_open(number, now)
    published = new_row else return false
    has_ended
      and old_row is none
      and published.published_at == now
      and published.standings == before.rank_round(number)
      and published.turnout == before.turnout(number)
  })
}

// A round's turnout is counted from this. It tries each answer, since rules can't open a ballot.
fn ballots_name_their_round(before: State, after: State) -> Bool {
  after.ballots.all_changes(before.ballots, (key, _, new_row) => {
    round = before.round_of(key.1) else return false
    Answer.all.any(answer => new_row == Private(key.0, Ballot { answer, round }))
  })
}

fn only_librarians_reply(before: State, after: State, is_librarian: Bool) -> Bool {
  after.replies.all_changes(
    before.replies,
    (id, _, _) => is_librarian and before.has_published_rank(id),
  )
}

fn only_librarians_hide(before: State, after: State, is_librarian: Bool) -> Bool {
  after.hidden.all_changes(before.hidden, (id, _, _) => is_librarian and before.is_in_results(id))
}
