// Slips from the desk, with which a card's holder joins without an email address, or replaces the
// password that they've forgotten.
import calls
import codec
import error
import sha256
import server/auth
import server/backend { Password, Session, ShownOnce, Staff, Tx }
import server/members { Members }
import server/rules
import /share/card_numbers { CardNumber }
import ./access
import ./library_cards
import ./rows/slip { Slip }
import ./state { database, State, UserName }

const lifetime = 7 * 24h

// This ends any earlier slip for the card.
export mutation make(_: Staff, edit db: State, edit tx: Tx, number: Text) -> ShownOnce {
  card = library_cards.read_number(number)
  _ = access.account_for_slip(db, tx.members, card)

  // That's 99 bits, so guesses need no limit. It has no 0, 1, I, L or O to misread.
  (code, _) = auth.new_token_in_format("", 20, "23456789ABCDEFGHJKMNPQRSTUVWXYZ")
  db.slips.put(card, Slip { code_hash: code.hash, expires_at: tx.now + lifetime })
  backend.show_once(code)
}

// What someone has typed from a slip.
data Typed { card: CardNumber, code_hash: [u8; 32] }

pub type Outcome = joined | password_set

// Only someone who is joining needs a name, and only they are signed in.
export mutation redeem(
  edit session: Session,
  number: Text,
  code: Text,
  name: UserName?,
  password: Password,
) -> Outcome by anyone {
  card = card_numbers.parse(number) else fail bad_code()
  typed = Typed { card, code_hash: sha256.sha256(card_numbers.tidy(code)) }

  // The change checks this again. Without a slip, nobody gets as far as hashing a password.
  if account_opened(database.state(), database.members(), typed, Clock.now()) is none {
    new_name = name else fail calls.invalid("Enter your name.", field: "name")
    join(edit session, typed, new_name, password)
    return :joined
  }

  hash = backend.hash_password(password, database)
  database.change(rules.no_caller(), (db, tx) => set_password(edit db, edit tx, typed, hash))
  :password_set
}

// One refusal covers every cause, so that it tells a stranger nothing about a card.
fn bad_code() -> error.Error {
  error.bad_request(
    "That code doesn't work with that card number. Check both, or ask at the desk for a new slip. If you've already used it, sign in."
  )
}

// Refuses a bad code, and otherwise returns the account that the slip opens, if it has one yet.
fn account_opened(db: State, accounts: Members, typed: Typed, now: Moment) -> Text? {
  claim if succeeds {
    is_live(db, typed, now) and result == db.holder_of(typed.card)
  }

  claim if succeeds and result is none { db.library_card_owners.row(typed.card) is none }

  slip = db.slips.get(typed.card) else fail bad_code()
  if slip.code_hash != typed.code_hash or now >= slip.expires_at { fail bad_code() }
  access.account_for_slip(db, accounts, typed.card) catch _ { fail bad_code() }
}

spec fn is_live(db: State, typed: Typed, now: Moment) -> Bool {
  db.slips.row(typed.card) is some(slip)
    and slip.code_hash == typed.code_hash
    and now < slip.expires_at
}

// Stet's members are all named by an address here, and its looser kind of name would change who can
// join by email. So this account gets one that nobody is told, at a domain that can never exist.
fn join(edit session: Session, typed: Typed, name: UserName, password: Password) {
  stand_in: Text = "{codec.hex(Random.bytes(16))}@no-email.invalid"
  backend.sign_up(edit session, stand_in, password, database, (draft, member) => {
    members.confirm_address(edit draft.tx, member.id, stand_in, members.allowed_by_app(), database)
    save_new_patron(edit draft.state, draft.tx, typed, name)
  })
}

fn save_new_patron(edit db: State, tx: Tx, typed: Typed, name: UserName) {
  claim if succeeds {
    is_live(old db, typed, tx.now) and db.slips.row(typed.card) is none
  }

  claim if succeeds { db.holder_of(typed.card) == tx.user_id }

  if account_opened(db, tx.members, typed, tx.now) is not none { fail bad_code() }
  if db.library_cards.has(tx.user_id) { panic("a new account has no card") }
  db.names.insert(tx.user_id, name)
  db.without_email.insert(tx.user_id, ())
  library_cards.give(edit db, tx.user_id, typed.card)
}

// This also ends the account's sessions.
pub fn set_password(edit db: State, edit tx: Tx, typed: Typed, hash: members.PasswordHash) {
  claim before members.set_password(_, opened, _, _, _) {
    any use_up(_, _, _) returned id { id == opened }
  }

  id = use_up(edit db, tx, typed)
  members.set_password(edit tx, id, hash, members.allowed_by_app(), database)
}

// Returns the account that the slip opens. A librarian could be holding it, so the account's
// answers are sealed.
fn use_up(edit db: State, tx: Tx, typed: Typed) -> Text {
  claim if succeeds {
    is_live(old db, typed, tx.now) and db.slips.row(typed.card) is none
  }

  claim if succeeds { db.library_cards.row(result) == typed.card }

  // No slip opens an account that has an email, or leaves one of its answers to be shown.
  claim if succeeds { db.without_email.row(result) is not none }
  claim if succeeds {
    every id: Text {
      db.answer_given(result, id) is none or db.is_sealed(result, id)
    }
  }

  id = account_opened(db, tx.members, typed, tx.now) else fail bad_code()
  db.slips.remove(typed.card)
  db.seal_answers(id)
  id
}
