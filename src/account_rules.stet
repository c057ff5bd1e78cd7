// The rules about accounts, and then their conditions.
part of state

fn keep_account_rules(before: State, after: State, edit tx: saved_state.Tx) {
  is_librarian = roles.is_librarian(tx.role)

  // Rule 1
  tx.guard_rule(
    "only a librarian can set someone else's name",
    only_librarians_name_others(before, after, tx.user_id, is_librarian),
  )

  // Rule 2
  kept_emails = tx.keeps_rule(
    "an account has no email only if it joined that way, and then never has one",
    only_new_accounts_lack_email(before, after),
  )
  proved require kept_emails

  tx.guard_rule(
    "an account with no email is never a librarian or an admin",
    librarians_have_email(after, tx.members),
    message: "An account with no email can't be a librarian or an admin.",
  )
}

fn only_librarians_name_others(
  before: State,
  after: State,
  user_id: Str,
  is_librarian: Bool,
) -> Bool {
  is_librarian or after.names.all_changes(before.names, (id, _, _) => id == user_id)
}

// Every account has a name from the start, so this can't befall one that joined by email.
fn only_new_accounts_lack_email(before: State, after: State) -> Bool {
  after.without_email.all_changes(before.without_email, (id, old_row, _) => {
    old_row is none and not before.names.has(id) and after.library_cards.has(id)
  })
}

// Otherwise any librarian could open a colleague's account with a slip.
fn librarians_have_email(after: State, accounts: members.Members) -> Bool {
  accounts.new_roles().all(given => {
    not (after.without_email.has(given.id) and roles.is_librarian(given.role))
  })
}
