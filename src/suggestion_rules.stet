// The rules about suggestions, and then their conditions.
part of state

fn keep_suggestion_rules(before: State, after: State, edit tx: saved_state.Tx) {
  is_librarian = roles.is_librarian(tx.role)

  // Rule 1
  kept_patrons_suggest =
    tx.keeps_rule("a librarian doesn't suggest", only_patrons_suggest(before, after, is_librarian))
  proved require kept_patrons_suggest

  // Rule 3
  kept_authors = tx.keeps_rule(
    "only its author writes or withdraws a suggestion",
    only_authors_write(before, after, tx.user_id),
  )
  proved require kept_authors

  // Rule 4
  kept_reviews = tx.keeps_rule(
    "only a librarian reviews a suggestion, and never their own",
    only_librarians_review(before, after, tx.user_id, is_librarian),
  )
  proved require kept_reviews

  // Rules 4 and 17
  kept_contents = tx.keeps_rule(
    "a suggestion joins only an open round, and leaves an ended one only if it had no rank",
    only_open_rounds_change(before, after, tx.now),
  )
  proved require kept_contents

  // Rule 5
  kept_words = tx.keeps_rule(
    "an approved suggestion is never reworded or deleted",
    approved_words_stay(before, after),
  )
  proved require kept_words

  kept_taken_out = tx.keeps_rule(
    "a suggestion is taken out only of the round that it's in, and stays out",
    taken_out_stays_out(before, after),
  )
  proved require kept_taken_out
}

fn only_patrons_suggest(before: State, after: State, is_librarian: Bool) -> Bool {
  after.suggestions.all_changes(before.suggestions, (_, old_row, new_row) => {
    saved = new_row else return true
    not is_librarian or (old_row is some(previous) and not is_sent_again(previous, saved))
  })
}

// Sending a declined suggestion back for review counts as writing it, and so does moving it in the
// librarians' queue.
fn only_authors_write(before: State, after: State, user_id: Str) -> Bool {
  after.suggestions.all_changes(before.suggestions, (_, old_row, new_row) => {
    match (old_row, new_row) {
      (some(previous), some(saved)) => saved.author_id == previous.author_id
        and (saved.author_id == user_id or not is_sent_again(previous, saved))
      (some(only), none) | (none, some(only)) => only.author_id == user_id
      (none, none) => true
    }
  })
}

fn is_sent_again(previous: Suggestion, saved: Suggestion) -> Bool {
  saved.wording != previous.wording
    or saved.sent_at != previous.sent_at
    or (saved.status is :waiting and previous.status is not :waiting)
}

// Starting a round carries over every unranked suggestion, so that may include the librarian's own.
fn only_librarians_review(before: State, after: State, user_id: Str, is_librarian: Bool) -> Bool {
  after.suggestions.all_changes(before.suggestions, (_, old_row, new_row) => {
    saved = new_row else return true
    if saved.status is :waiting or old_row?.status == saved.status { return true }
    is_carried_over = old_row?.status is some(:approved(_)) and saved.status is :approved(_)
    is_librarian and (saved.author_id != user_id or is_carried_over)
  })
}

fn only_open_rounds_change(before: State, after: State, now: Moment) -> Bool {
  after.suggestions.all_changes(before.suggestions, (id, _, _) => {
    (left, joined) = (before.round_of(id), after.round_of(id))
    if left == joined { return true }
    if joined is some(number) and not after.is_open(number, now) { return false }
    number = left else return true
    is_carried_over = joined is not none
      and before.publications.has(number)
      and before.published_rank(number, id) is none
    before.is_open(number, now) or is_carried_over
  })
}

fn approved_words_stay(before: State, after: State) -> Bool {
  after.suggestions.all_changes(before.suggestions, (_, old_row, new_row) => {
    previous = old_row else return true
    not previous.was_approved()
      or (new_row is some(saved) and saved.was_approved() and saved.wording == previous.wording)
  })
}

// Published results count the suggestions that were taken out of their round, so this keeps that
// figure from changing.
fn taken_out_stays_out(before: State, after: State) -> Bool {
  after.suggestions.all_changes(before.suggestions, (_, old_row, new_row) => {
    match (old_row?.status, new_row?.status) {
      (some(:approved(was_in) | :taken_out(was_in, _)), some(:taken_out(number, _))) =>
        number == was_in
      (some(:taken_out(_, _)), _) | (_, some(:taken_out(_, _))) => false
      else => true
    }
  })
}
