// The rules about suggestions, which rules.stet applies.
part of state

// Sending a declined suggestion back for review counts as writing it, and so does moving it in the
// librarians' queue.
fn only_authors_write(before: State, after: State, user_id: Str) -> Bool {
  after.suggestions.all_changes(before.suggestions, (_, old_row, new_row) => {
    match (old_row, new_row) {
      (some(previous), some(saved)) => saved.author_id == previous.author_id
        and (saved.author_id == user_id or not is_sent_again(previous, saved))
      (some(only), none) | (none, some(only)) => only.author_id == user_id
      (none, none) => true
    }
  })
}

fn only_patrons_suggest(before: State, after: State, is_librarian: Bool) -> Bool {
  after.suggestions.all_changes(before.suggestions, (_, old_row, new_row) => {
    saved = new_row else return true
    not is_librarian or (old_row is some(previous) and not is_sent_again(previous, saved))
  })
}

fn is_sent_again(previous: Suggestion, saved: Suggestion) -> Bool {
  saved.wording != previous.wording
    or saved.sent_at != previous.sent_at
    or (saved.status is :waiting and previous.status is not :waiting)
}

// Starting a round carries over every unranked suggestion, so that may include the librarian's own.
fn only_librarians_review(before: State, after: State, user_id: Str, is_librarian: Bool) -> Bool {
  after.suggestions.all_changes(before.suggestions, (_, old_row, new_row) => {
    saved = new_row else return true
    if saved.status is :waiting or old_row?.status == saved.status { return true }
    is_carried_over = old_row?.status is some(:approved(_)) and saved.status is :approved(_)
    is_librarian and (saved.author_id != user_id or is_carried_over)
  })
}

// Published results count the suggestions that were taken out of their round, so this keeps that
// figure from changing.
fn taken_out_stays_out(before: State, after: State) -> Bool {
  after.suggestions.all_changes(before.suggestions, (_, old_row, new_row) => {
    match (old_row?.status, new_row?.status) {
      (some(:approved(was_in) | :taken_out(was_in, _)), some(:taken_out(number, _))) =>
        number == was_in
      (some(:taken_out(_, _)), _) | (_, some(:taken_out(_, _))) => false
      else => true
    }
  })
}

fn approved_words_stay(before: State, after: State) -> Bool {
  after.suggestions.all_changes(before.suggestions, (_, old_row, new_row) => {
    previous = old_row else return true
    not previous.was_approved()
      or (new_row is some(saved) and saved.was_approved() and saved.wording == previous.wording)
  })
}
