// The rules that every change has to follow, whichever mutation, job or sign-up made it. If one is
// broken, nothing is saved. `stet prove` shows that no change breaks one that has a
// `proved require`, and state.tests breaks each on purpose.
part of state

pub State is saved_state.Stored {
  keeps_members = true
  keeps_jobs = true
  staff_role = Role.librarian.rank()  // The lowest rank for an export that takes `Staff`.

  fn rules(before: State, after: State, edit tx: saved_state.Tx) {
    // A new table won't compile until it's listed here.
    State { names, suggestions: _, rounds, cards, ballots, publications, replies } = after

    only_own_name = names.all_changes(before.names, (member_id, _, _) => member_id == tx.user_id)
    tx.guard_rule(
      "only a librarian can set someone else's name",
      only_own_name or roles.is_librarian(tx.role),
    )

    kept_authors = tx.keeps_rule(
      "only its author writes or withdraws a suggestion",
      only_authors_write(before, after, tx.user_id),
    )
    proved require kept_authors

    is_librarian = roles.is_librarian(tx.role)
    kept_reviews = tx.keeps_rule(
      "only a librarian reviews a suggestion, and never their own",
      only_librarians_review(before, after, tx.user_id, is_librarian),
    )
    proved require kept_reviews

    kept_words = tx.keeps_rule(
      "an approved suggestion is never reworded or deleted",
      approved_words_stay(before, after),
    )
    proved require kept_words

    kept_contents = tx.keeps_rule(
      "a suggestion joins only an open round, and leaves an ended one only if it had no rank",
      only_open_rounds_change(before, after, tx.now),
    )
    proved require kept_contents

    kept_librarians_rounds = tx.keeps_rule(
      "only a librarian runs a round",
      is_librarian
        or (rounds.all_changes(before.rounds, (_, _, _) => false)
          and publications.all_changes(before.publications, (_, _, _) => false)),
    )
    proved require kept_librarians_rounds

    kept_rounds_in_order = tx.keeps_rule(
      "rounds come one at a time, keep their minimum, and never reopen",
      rounds_go_in_order(before, after, tx.now),
    )
    proved require kept_rounds_in_order

    kept_dealing = tx.keeps_rule(
      "a patron is dealt only other people's suggestions from the open round",
      deals_only_others(before, after, tx.user_id, is_librarian, tx.now),
    )
    proved require kept_dealing

    kept_fairness = tx.keeps_rule(
      "a patron is dealt the least answered suggestions that they haven't seen",
      deals_least_answered(before, after, tx.user_id),
    )
    proved require kept_fairness

    kept_answering = tx.keeps_rule(
      "a patron answers only what they were dealt, while its round is open",
      answers_only_dealt(before, after, tx.user_id, is_librarian, tx.now),
    )
    proved require kept_answering

    kept_once = tx.keeps_rule(
      "nothing is dealt to a patron twice, and no answer is changed or removed",
      cards.all_old_rows(before.cards, _ => false)
        and ballots.all_old_rows(before.ballots, _ => false),
    )
    proved require kept_once

    kept_results = tx.keeps_rule(
      "results are published once, after their round, and are what the answers add up to",
      results_are_true(before, after, tx.now),
    )
    proved require kept_results

    kept_replies = tx.keeps_rule(
      "only a librarian replies, and only to a published rank",
      replies.all_changes(
        before.replies,
        (id, _, _) => is_librarian and before.has_published_rank(id),
      ),
    )
    proved require kept_replies
  }
}

// In each rule, `old_row` is none for a row that's added, and `new_row` for one that's removed.

fn only_authors_write(before: State, after: State, user_id: Str) -> Bool {
  after.suggestions.all_changes(before.suggestions, (_, old_row, new_row) => {
    match (old_row, new_row) {
      (some(previous), some(saved)) => saved.author_id == previous.author_id
        and (saved.wording == previous.wording or saved.author_id == user_id)
      (some(only), none) | (none, some(only)) => only.author_id == user_id
      (none, none) => true
    }
  })
}

fn only_librarians_review(before: State, after: State, user_id: Str, is_librarian: Bool) -> Bool {
  after.suggestions.all_changes(before.suggestions, (_, old_row, new_row) => {
    saved = new_row else return true
    if saved.status is :waiting or old_row?.status == saved.status { return true }
    is_first_decision = old_row?.was_approved() != true
    is_librarian and not (is_first_decision and saved.author_id == user_id)
  })
}

fn approved_words_stay(before: State, after: State) -> Bool {
  after.suggestions.all_changes(before.suggestions, (_, old_row, new_row) => {
    previous = old_row else return true
    not previous.was_approved()
      or (new_row is some(saved) and saved.was_approved() and saved.wording == previous.wording)
  })
}

fn only_open_rounds_change(before: State, after: State, now: Moment) -> Bool {
  after.suggestions.all_changes(before.suggestions, (id, _, _) => {
    (left, joined) = (before.round_of(id), after.round_of(id))
    if left == joined { return true }
    if joined is some(number) and not after.is_open(number, now) { return false }
    number = left else return true
    is_carried_over = joined is not none
      and before.publications.has(number)
      and before.published_rank(number, id) is none
    before.is_open(number, now) or is_carried_over
  })
}

fn rounds_go_in_order(before: State, after: State, now: Moment) -> Bool {
  after.rounds.all_changes(before.rounds, (number, old_row, new_row) => {
    round = new_row else return false
    previous = old_row else return number == before.latest_round() + 1 and before.may_start_round()
    before.is_open(number, now) and round.minimum == previous.minimum
  })
}

fn deals_only_others(
  before: State,
  after: State,
  user_id: Str,
  is_librarian: Bool,
  now: Moment,
) -> Bool {
  after.cards.all_changes(before.cards, (key, _, _) => {
    (patron_id, suggestion_id) = key
    saved = before.suggestions.get(suggestion_id) else return false
    :approved(number) = saved.status else return false
    patron_id == user_id
      and not is_librarian
      and saved.author_id != user_id
      and before.is_open(number, now)
  })
}

// Whatever is left for the patron in the round has at least as many answers as what they're dealt.
fn deals_least_answered(before: State, after: State, user_id: Str) -> Bool {
  after.cards.all_changes(before.cards, (key, _, _) => {
    answers = before.answer_count(key.1)
    number = before.round_of(key.1) else return false
    before.suggestions_in(number).all(other => {
      before.suggestions.get(other)?.author_id == user_id
        or after.cards.has((user_id, other))
        or before.answer_count(other) >= answers
    })
  })
}

fn answers_only_dealt(
  before: State,
  after: State,
  user_id: Str,
  is_librarian: Bool,
  now: Moment,
) -> Bool {
  after.ballots.all_changes(before.ballots, (key, _, new_row) => {
    is_own = key.0 == user_id and new_row?.owner == user_id and not is_librarian
    is_own
      and before.cards.has(key)
      and before.round_of(key.1) is some(number)
      and before.is_open(number, now)
  })
}

fn results_are_true(before: State, after: State, now: Moment) -> Bool {
  after.publications.all_changes(before.publications, (number, old_row, new_row) => {
    has_ended = before.rounds.has(number) and not before.is_open(number, now)
    has_ended and old_row is none and new_row?.standings == before.rank_round(number)
  })
}
