// The rules about suggestions, which rules.stet applies.
part of state

fn only_authors_write(before: State, after: State, user_id: Str) -> Bool {
  after.suggestions.all_changes(before.suggestions, (_, old_row, new_row) => {
    match (old_row, new_row) {
      (some(previous), some(saved)) => saved.author_id == previous.author_id
        and (saved.wording == previous.wording or saved.author_id == user_id)
      (some(only), none) | (none, some(only)) => only.author_id == user_id
      (none, none) => true
    }
  })
}

fn only_librarians_review(before: State, after: State, user_id: Str, is_librarian: Bool) -> Bool {
  after.suggestions.all_changes(before.suggestions, (_, old_row, new_row) => {
    saved = new_row else return true
    if saved.status is :waiting or old_row?.status == saved.status { return true }
    is_first_decision = old_row?.was_approved() != true
    is_librarian and not (is_first_decision and saved.author_id == user_id)
  })
}

fn approved_words_stay(before: State, after: State) -> Bool {
  after.suggestions.all_changes(before.suggestions, (_, old_row, new_row) => {
    previous = old_row else return true
    not previous.was_approved()
      or (new_row is some(saved) and saved.was_approved() and saved.wording == previous.wording)
  })
}
