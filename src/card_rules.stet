// Whose each library card is, and the rules about that, which rules.stet applies.
part of state

// The account that has this card now. A number that was replaced has none.
pub fn State.holder_of(self, number: Str) -> Text? {
  claim every id: Text {
    (result == id) == (@card_owners.row(number) == id and @library_cards.row(id) == number)
  }

  id = try @card_owners.get(number)
  if @library_cards.get(id) == number { id } else { none }
}

fn cards_keep_their_owners(before: State, after: State) -> Bool {
  after.card_owners.all_old_rows(before.card_owners, _ => false)
    and after.library_cards.all_changes(
      before.library_cards,
      (id, _, new_row) => new_row is some(number) and after.card_owners.get(number) == id,
    )
}

fn only_librarians_give_cards(before: State, after: State, is_librarian: Bool) -> Bool {
  is_librarian
    or (after.card_owners.all_changes(before.card_owners, (_, _, _) => false)
      and after.library_cards.all_changes(before.library_cards, (_, _, _) => false))
}
