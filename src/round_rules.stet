// The rules about rounds, and then their conditions.
part of state

fn keep_round_rules(before: State, after: State, edit tx: saved_state.Tx) {
  is_librarian = roles.is_librarian(tx.role)

  // Rule 15
  kept_librarians_rounds = tx.keeps_rule(
    "only a librarian runs a round",
    only_librarians_run_rounds(before, after, is_librarian, tx.now),
  )
  proved require kept_librarians_rounds

  // Rules 15 and 16
  kept_rounds_in_order = tx.keeps_rule(
    "rounds come one at a time, keep their minimum and who may vote, and never reopen",
    rounds_go_in_order(before, after, tx.now),
  )
  proved require kept_rounds_in_order

  // Rule 17
  kept_carrying = tx.keeps_rule(
    "a new round takes in every suggestion that the last couldn't rank",
    unranked_are_carried_over(before, after),
  )
  proved require kept_carrying
}

// A job, which has no role, saves a round's ending when its closing time comes.
fn only_librarians_run_rounds(
  before: State,
  after: State,
  is_librarian: Bool,
  now: Moment,
) -> Bool {
  if is_librarian { return true }
  after.rounds.all_changes(
    before.rounds,
    (_, old_row, new_row) => only_saves_ending(old_row, new_row, now),
  ) and after.publications.all_changes(before.publications, (_, _, _) => false)
}

fn rounds_go_in_order(before: State, after: State, now: Moment) -> Bool {
  after.rounds.all_changes(before.rounds, (number, old_row, new_row) => {
    round = new_row else return false
    previous = old_row else return number == before.latest_round() + 1 and before.may_start_round()
    keeps_terms = round.minimum == previous.minimum and round.voters == previous.voters
    (before.is_open(number, now) and keeps_terms) or only_saves_ending(old_row, new_row, now)
  })
}

// Whether the round's closing time has come, and the change does nothing but record that.
fn only_saves_ending(old_row: Round?, new_row: Round?, now: Moment) -> Bool {
  previous = old_row else return false
  previous.schedule.closes_at <= now and new_row == Round { ..previous, has_ended: true }
}

fn unranked_are_carried_over(before: State, after: State) -> Bool {
  after.rounds.all_changes(before.rounds, (number, old_row, _) => {
    if old_row is not none or number <= 1 { return true }
    before.suggestions_in(number - 1).all(id => {
      before.published_rank(number - 1, id) is not none or after.round_of(id) == number
    })
  })
}
