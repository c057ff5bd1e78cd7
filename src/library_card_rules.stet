// Whose each library card is, and the rules about that, which rules.stet applies.
part of state

// The account that has this card now. A number that was replaced has none.
pub fn State.holder_of(self, number: Str) -> Text? {
  claim every id: Text {
    (result == id) == (@library_card_owners.row(number) == id and @library_cards.row(id) == number)
  }

  id = try @library_card_owners.get(number)
  if @library_cards.get(id) == number { id } else { none }
}

fn library_cards_keep_their_owners(before: State, after: State) -> Bool {
  after.library_card_owners.all_old_rows(before.library_card_owners, _ => false)
    and after.library_cards.all_changes(
      before.library_cards,
      (id, _, new_row) => new_row is some(number) and after.library_card_owners.get(number) == id,
    )
}

fn only_librarians_give_library_cards(
  before: State,
  after: State,
  user_id: Str,
  is_librarian: Bool,
  now: Moment,
) -> Bool {
  if is_librarian { return true }
  after.library_card_owners.all_changes(
    before.library_card_owners,
    (number, _, _) => after.library_cards.get(user_id) == number,
  )
    and after.library_cards.all_changes(before.library_cards, (id, old_row, new_row) => {
      slip = before.slips.get(new_row else return false) else return false
      id == user_id and old_row is none and now < slip.expires_at and not before.names.has(id)
    })
}

// Every account has a name from the start, so this can't befall one that joined by email.
fn only_new_accounts_lack_email(before: State, after: State) -> Bool {
  after.without_email.all_changes(before.without_email, (id, old_row, _) => {
    old_row is none and not before.names.has(id) and after.library_cards.has(id)
  })
}

fn only_librarians_make_slips(before: State, after: State, is_librarian: Bool) -> Bool {
  after.slips.all_changes(before.slips, (number, _, new_row) => {
    if new_row is none { return true }
    is_librarian
      and (not after.library_card_owners.has(number)
        or (after.holder_of(number) is some(id) and after.without_email.has(id)))
  })
}

// A slip that anyone but a librarian ends has been used.
fn slips_seal_answers(before: State, after: State, is_librarian: Bool) -> Bool {
  after.sealed.all_old_rows(before.sealed, _ => false)
    and after.slips.all_changes(before.slips, (number, _, _) => {
      id = before.holder_of(number) else return true
      is_librarian or after.ballots.all().under(id).keys().all(key => after.sealed.has(key))
    })
}

fn moving_library_cards_ends_slips(before: State, after: State) -> Bool {
  after.library_cards.all_changes(before.library_cards, (_, old_row, new_row) => {
    not (old_row is some(replaced) and after.slips.has(replaced))
      and not (new_row is some(given) and after.slips.has(given))
  })
}
