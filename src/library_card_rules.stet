// The rules about library cards and slips, and then their conditions.
part of state

fn keep_library_card_rules(before: State, after: State, edit tx: saved_state.Tx) {
  is_librarian = roles.is_librarian(tx.role)

  // Rule 23
  kept_card_owners = tx.keeps_rule(
    "a library card only ever belongs to one account",
    library_cards_keep_their_owners(before, after),
  )
  proved require kept_card_owners

  // Rule 24
  kept_card_giving = tx.keeps_rule(
    "only a librarian puts a card on an account, unless it's joining with that card's slip",
    only_librarians_give_library_cards(before, after, tx.user_id, is_librarian, tx.now),
  )
  proved require kept_card_giving

  kept_slip_making = tx.keeps_rule(
    "only a librarian makes a slip, and never for a replaced card or an account with an email",
    only_librarians_make_slips(before, after, is_librarian),
  )
  proved require kept_slip_making

  // Rule 25
  kept_slip_ending = tx.keeps_rule(
    "a slip ends when its card is replaced or put on an account",
    moving_library_cards_ends_slips(before, after),
  )
  proved require kept_slip_ending

  // Rule 26
  kept_sealing = tx.keeps_rule(
    "using a slip seals all that its account has answered, for good",
    slips_seal_answers(before, after, is_librarian),
  )
  proved require kept_sealing
}

fn library_cards_keep_their_owners(before: State, after: State) -> Bool {
  after.library_card_owners.all_old_rows(before.library_card_owners, _ => false)
    and after.library_cards.all_changes(
      before.library_cards,
      (id, _, new_row) => new_row is some(number) and after.library_card_owners.get(number) == id,
    )
}

fn only_librarians_give_library_cards(
  before: State,
  after: State,
  user_id: Str,
  is_librarian: Bool,
  now: Moment,
) -> Bool {
  if is_librarian { return true }
  after.library_card_owners.all_changes(
    before.library_card_owners,
    (number, _, _) => after.library_cards.get(user_id) == number,
  )
    and after.library_cards.all_changes(before.library_cards, (id, old_row, new_row) => {
      slip = before.slips.get(new_row else return false) else return false
      id == user_id and old_row is none and now < slip.expires_at and not before.names.has(id)
    })
}

fn only_librarians_make_slips(before: State, after: State, is_librarian: Bool) -> Bool {
  after.slips.all_changes(before.slips, (number, _, new_row) => {
    if new_row is none { return true }
    is_librarian
      and (not after.library_card_owners.has(number)
        or (after.holder_of(number) is some(id) and after.without_email.has(id)))
  })
}

fn moving_library_cards_ends_slips(before: State, after: State) -> Bool {
  after.library_cards.all_changes(before.library_cards, (_, old_row, new_row) => {
    not (old_row is some(replaced) and after.slips.has(replaced))
      and not (new_row is some(given) and after.slips.has(given))
  })
}

// A slip that anyone but a librarian ends has been used.
fn slips_seal_answers(before: State, after: State, is_librarian: Bool) -> Bool {
  after.sealed.all_old_rows(before.sealed, _ => false)
    and after.slips.all_changes(before.slips, (number, _, _) => {
      id = before.holder_of(number) else return true
      is_librarian or after.ballots.all().under(id).keys().all(key => after.sealed.has(key))
    })
}
