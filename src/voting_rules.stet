// The rules about dealing and answering, and then their conditions.
part of state

fn keep_voting_rules(before: State, after: State, edit tx: saved_state.Tx) {
  is_librarian = roles.is_librarian(tx.role)

  // Rule 7
  kept_fairness = tx.keeps_rule(
    "a patron is dealt the least answered suggestions that they haven't seen",
    deals_least_answered(before, after, tx.user_id),
  )
  proved require kept_fairness

  kept_dealing = tx.keeps_rule(
    "a patron is dealt only other people's suggestions from the open round",
    deals_only_others(before, after, tx.user_id, is_librarian, tx.now),
  )
  proved require kept_dealing

  // Rule 8
  kept_hand_size = tx.keeps_rule(
    "a hand is the round's size, or all that's left for the patron if that's fewer",
    deals_whole_hands(before, after, tx.user_id),
  )
  proved require kept_hand_size

  kept_one_hand = tx.keeps_rule(
    "a patron is dealt no more until they've answered those that they hold",
    deals_only_to_empty_hands(before, after, tx.user_id),
  )
  proved require kept_one_hand

  // Rule 9
  kept_answering = tx.keeps_rule(
    "a patron answers only what they were dealt, while its round is open",
    answers_only_dealt(before, after, tx.user_id, is_librarian, tx.now),
  )
  proved require kept_answering

  // Rule 10
  kept_once = tx.keeps_rule(
    "nothing is dealt to a patron twice, and no answer is changed or removed",
    deals_and_answers_stay(before, after),
  )
  proved require kept_once

  // Rule 11
  kept_voters = tx.keeps_rule(
    "in a card holders' round, only an account with a library card is dealt anything or answers",
    voters_have_library_cards(before, after),
  )
  proved require kept_voters
}

// Whatever is left for the patron in the round has at least as many answers as what they're dealt.
fn deals_least_answered(before: State, after: State, user_id: Str) -> Bool {
  after.dealt.all_changes(before.dealt, (key, _, _) => {
    answers = before.answer_count(key.1)
    number = before.round_of(key.1) else return false
    before.suggestions_in(number).all(other => {
      before.suggestions.get(other)?.author_id == user_id
        or after.dealt.has((user_id, other))
        or before.answer_count(other) >= answers
    })
  })
}

fn deals_only_others(
  before: State,
  after: State,
  user_id: Str,
  is_librarian: Bool,
  now: Moment,
) -> Bool {
  after.dealt.all_changes(before.dealt, (key, _, _) => {
    (patron_id, suggestion_id) = key
    saved = before.suggestions.get(suggestion_id) else return false
    :approved(number) = saved.status else return false
    patron_id == user_id
      and not is_librarian
      and saved.author_id != user_id
      and before.is_open(number, now)
  })
}

// No rule can tell that a patron asked for a hand and got none, so `voting.deal` claims that part.
fn deals_whole_hands(before: State, after: State, user_id: Str) -> Bool {
  (dealt, number) = (after.dealt.size() - before.dealt.size(), before.latest_round())
  if dealt == 0 { return true }
  round = before.rounds.get(number) else return false
  dealt == min(round.hand_size, before.count_left_for(user_id, number))
}

// How many of the round's suggestions the patron neither wrote nor has been dealt.
pub fn State.count_left_for(self, patron_id: Str, number: Int) -> Int {
  @suggestions_in(number).count(id => {
    @suggestions.get(id)?.author_id != patron_id and not @dealt.has((patron_id, id))
  })
}

// Like the last, this looks at the hand as a whole, so that it walks the round only once.
fn deals_only_to_empty_hands(before: State, after: State, user_id: Str) -> Bool {
  if after.dealt.size() == before.dealt.size() { return true }
  before.suggestions_in(before.latest_round()).all(id => {
    not before.dealt.has((user_id, id)) or before.ballots.has((user_id, id))
  })
}

fn answers_only_dealt(
  before: State,
  after: State,
  user_id: Str,
  is_librarian: Bool,
  now: Moment,
) -> Bool {
  after.ballots.all_changes(before.ballots, (key, _, new_row) => {
    is_own = key.0 == user_id and new_row?.owner == user_id and not is_librarian
    is_own
      and before.dealt.has(key)
      and before.round_of(key.1) is some(number)
      and before.is_open(number, now)
  })
}

fn deals_and_answers_stay(before: State, after: State) -> Bool {
  after.dealt.all_old_rows(before.dealt, _ => false)
    and after.ballots.all_old_rows(before.ballots, _ => false)
}

fn voters_have_library_cards(before: State, after: State) -> Bool {
  after.dealt.all_changes(before.dealt, (key, _, _) => has_library_card_if_needed(before, key))
    and after.ballots.all_changes(
      before.ballots,
      (key, _, _) => has_library_card_if_needed(before, key),
    )
}

fn has_library_card_if_needed(db: State, key: DealtKey) -> Bool {
  number = db.round_of(key.1) else return false
  db.rounds.get(number)?.voters == :anyone or db.library_cards.has(key.0)
}
