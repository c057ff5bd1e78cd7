// The rules about dealing and answering, which rules.stet applies.
part of state

fn deals_only_others(
  before: State,
  after: State,
  user_id: Str,
  is_librarian: Bool,
  now: Moment,
) -> Bool {
  after.dealt.all_changes(before.dealt, (key, _, _) => {
    (patron_id, suggestion_id) = key
    saved = before.suggestions.get(suggestion_id) else return false
    :approved(number) = saved.status else return false
    patron_id == user_id
      and not is_librarian
      and saved.author_id != user_id
      and before.is_open(number, now)
  })
}

// Whatever is left for the patron in the round has at least as many answers as what they're dealt.
fn deals_least_answered(before: State, after: State, user_id: Str) -> Bool {
  after.dealt.all_changes(before.dealt, (key, _, _) => {
    answers = before.answer_count(key.1)
    number = before.round_of(key.1) else return false
    before.suggestions_in(number).all(other => {
      before.suggestions.get(other)?.author_id == user_id
        or after.dealt.has((user_id, other))
        or before.answer_count(other) >= answers
    })
  })
}

// This rule and the next look at the hand as a whole, so each walks the round only once.
fn deals_only_to_empty_hands(before: State, after: State, user_id: Str) -> Bool {
  if after.dealt.size() == before.dealt.size() { return true }
  before.suggestions_in(before.latest_round()).all(id => {
    not before.dealt.has((user_id, id)) or before.ballots.has((user_id, id))
  })
}

// No rule can tell that a patron asked for a hand and got none, so `voting.deal` claims that part.
fn deals_whole_hands(before: State, after: State, user_id: Str) -> Bool {
  (dealt, number) = (after.dealt.size() - before.dealt.size(), before.latest_round())
  if dealt == 0 { return true }
  round = before.rounds.get(number) else return false
  dealt == min(round.hand_size, before.count_left_for(user_id, number))
}

// How many of the round's suggestions the patron neither wrote nor has been dealt.
pub fn State.count_left_for(self, patron_id: Str, number: Int) -> Int {
  @suggestions_in(number).count(id => {
    @suggestions.get(id)?.author_id != patron_id and not @dealt.has((patron_id, id))
  })
}

fn answers_only_dealt(
  before: State,
  after: State,
  user_id: Str,
  is_librarian: Bool,
  now: Moment,
) -> Bool {
  after.ballots.all_changes(before.ballots, (key, _, new_row) => {
    is_own = key.0 == user_id and new_row?.owner == user_id and not is_librarian
    is_own
      and before.dealt.has(key)
      and before.round_of(key.1) is some(number)
      and before.is_open(number, now)
  })
}

fn has_library_card_if_needed(db: State, key: DealtKey) -> Bool {
  number = db.round_of(key.1) else return false
  db.rounds.get(number)?.voters == :anyone or db.library_cards.has(key.0)
}

// A round's turnout is counted from this. It tries each answer, since rules can't open a ballot.
fn ballots_name_their_round(before: State, after: State) -> Bool {
  after.ballots.all_changes(before.ballots, (key, _, new_row) => {
    round = before.round_of(key.1) else return false
    Answer.all.any(answer => new_row == Private(key.0, Ballot { answer, round }))
  })
}
