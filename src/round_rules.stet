// The rules about rounds and their results, which rules.stet applies.
part of state

fn only_open_rounds_change(before: State, after: State, now: Moment) -> Bool {
  after.suggestions.all_changes(before.suggestions, (id, _, _) => {
    (left, joined) = (before.round_of(id), after.round_of(id))
    if left == joined { return true }
    if joined is some(number) and not after.is_open(number, now) { return false }
    number = left else return true
    is_carried_over = joined is not none
      and before.publications.has(number)
      and before.published_rank(number, id) is none
    before.is_open(number, now) or is_carried_over
  })
}

fn unranked_are_carried_over(before: State, after: State) -> Bool {
  after.rounds.all_changes(before.rounds, (number, old_row, _) => {
    if old_row is not none or number <= 1 { return true }
    before.suggestions_in(number - 1).all(id => {
      before.published_rank(number - 1, id) is not none or after.round_of(id) == number
    })
  })
}

fn rounds_go_in_order(before: State, after: State, now: Moment) -> Bool {
  after.rounds.all_changes(before.rounds, (number, old_row, new_row) => {
    round = new_row else return false
    previous = old_row else return number == before.latest_round() + 1 and before.may_start_round()
    keeps_terms = round.minimum == previous.minimum and round.voters == previous.voters
    (before.is_open(number, now) and keeps_terms) or only_saves_ending(old_row, new_row, now)
  })
}

// Whether the round's closing time has come, and the change does nothing but record that.
fn only_saves_ending(old_row: Round?, new_row: Round?, now: Moment) -> Bool {
  previous = old_row else return false
  previous.schedule.closes_at <= now and new_row == Round { ..previous, has_ended: true }
}

fn results_are_true(before: State, after: State, now: Moment) -> Bool {
  after.publications.all_changes(before.publications, (number, old_row, new_row) => {
    has_ended = before.rounds.has(number) and not before.is_open(number, now)
    published = new_row else return false
    has_ended
      and old_row is none
      and published.published_at == now
      and published.standings == before.rank_round(number)
      and published.turnout == before.turnout(number)
  })
}
