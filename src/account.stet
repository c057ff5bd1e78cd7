// Joining, signing in, and a person's own account.
import calls
import error
import smtp
import server/backend { Password, Session, User }
import ../share/card_numbers
import ./account_mail
import ./roles { Role }
import ./state { database, State }

pub type UserName = state.UserName

pub fn name_of(db: State, user_id: Str) -> Text { db.names.get(user_id) else "" }

pub data Me { name: Text, role: Role, card_number: Text? }

export query me(user: User, db: State) -> Me {
  Me {
    name: name_of(db, user.id),
    role: roles.with_rank(user.role),
    card_number: db.library_cards.get(user.id),
  }
}

// For the page's frame, which a visitor sees too.
export query me_if_signed_in(user: User?, db: State) -> Me? by anyone {
  user.map(known => me(known, db))
}

// The page calls this twice: the first call mails a code, and the second brings it. Without that, a
// stranger could join under someone's address, and a librarian might put that person's library card
// on the stranger's account.
export mutation join(
  edit session: Session,
  name: UserName,
  email: Text,
  password: Password,
  code: Text?,
) by anyone {
  safe to repeat

  account_mail.check_can_send()
  backend.sign_up_with_code(edit session, email, password, code, database, (draft, user) => {
    draft.state.names.insert(user.id, name)
  })
}

// A card signs in under its account's name, so guesses by card and by email share their limits. An
// unknown number is tried as a name, which nobody has, and so is refused as a wrong password is.
export mutation sign_in(edit session: Session, email_or_card: Text, password: Password) by anyone {
  safe to repeat

  number = card_numbers.parse(email_or_card)
    else return backend.sign_in(edit session, as_joined(email_or_card), password, database)
  name = database.members().get(database.state().holder_of(number) else "")?.name else number
  backend.sign_in_with_check(edit session, name, password, database, (draft, member) => {
    // The card may have been replaced while the password waited to be checked.
    if draft.state.holder_of(number) != member.id {
      fail error.bad_request("Those details don't match an account.")
    }
  })
}

// The email field that someone joined by may have sent müller.de as xn--mller-kva.de. The sign-in
// field takes cards too, so it's plain text, and doesn't.
fn as_joined(email: Str) -> Text {
  ascii = smtp.Address.parse_international(email.trim())?.with_ascii_domain() else return email
  is_by_ascii = database.members().by_name(email.trim()) is none
  if is_by_ascii { ascii.as_str() } else { email }
}

export mutation change_password(
  edit session: Session,
  user: User,
  old_password: Password,
  new_password: Password,
) {
  backend.change_password(edit session, user, old_password, new_password, database, (_, _) => {})
}
