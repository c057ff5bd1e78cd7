// Slips from the desk, with which a card's holder joins without an email address.
import calls
import codec
import error
import sha256
import server/auth
import server/backend { Password, Session, ShownOnce, Staff, Tx }
import server/members
import /share/card_numbers { CardNumber }
import ./access
import ./library_cards
import ./rows/slip { Slip }
import ./state { database, State, UserName }

const lifetime = 7 * 24h

// This ends any earlier slip for the card.
export mutation make(_: Staff, edit db: State, edit tx: Tx, number: Text) -> ShownOnce {
  card = library_cards.read_number(number)
  access.check_may_have_slip(db, card)

  // That's 99 bits, so guesses need no limit. It has no 0, 1, I, L or O to misread.
  (code, _) = auth.new_token_in_format("", 20, "23456789ABCDEFGHJKMNPQRSTUVWXYZ")
  db.slips.put(card, Slip { code_hash: code.hash, expires_at: tx.now + lifetime })
  backend.show_once(code)
}

// What someone has typed from a slip.
data Typed { card: CardNumber, code_hash: [u8; 32] }

export mutation redeem(
  edit session: Session,
  number: Text,
  code: Text,
  name: UserName?,
  password: Password,
) by anyone {
  card = card_numbers.parse(number) else fail bad_code()
  typed = Typed { card, code_hash: sha256.sha256(card_numbers.tidy(code)) }

  // The change checks this again. Without a slip, nobody gets as far as hashing a password.
  check(database.state(), typed, Clock.now())
  join(
    edit session,
    typed,
    name else fail calls.invalid("Enter your name.", field: "name"),
    password,
  )
}

// One refusal covers every cause, so that it tells a stranger nothing about a card.
fn bad_code() -> error.Error {
  error.bad_request(
    "That code doesn't work with that card number. Check both, or ask at the desk for a new slip. If you've already used it, sign in."
  )
}

fn check(db: State, typed: Typed, now: Moment) {
  slip = db.slips.get(typed.card) else fail bad_code()
  if slip.code_hash != typed.code_hash or now >= slip.expires_at { fail bad_code() }
  access.check_may_have_slip(db, typed.card) catch _ { fail bad_code() }
}

// Stet's members are all named by an address here, and its looser kind of name would change who can
// join by email. So this account gets one that nobody is told, at a domain that can never exist.
fn join(edit session: Session, typed: Typed, name: UserName, password: Password) {
  stand_in: Text = "{codec.hex(Random.bytes(16))}@no-email.invalid"
  backend.sign_up(edit session, stand_in, password, database, (draft, member) => {
    members.confirm_address(edit draft.tx, member.id, stand_in, members.allowed_by_app(), database)
    save_new_patron(edit draft.state, draft.tx, typed, name)
  })
}

fn save_new_patron(edit db: State, tx: Tx, typed: Typed, name: UserName) {
  check(db, typed, tx.now)
  if db.library_cards.has(tx.user_id) { panic("a new account has no card") }
  db.names.insert(tx.user_id, name)
  db.without_email.insert(tx.user_id, ())
  library_cards.give(edit db, tx.user_id, typed.card)
}
