// Putting a library card on a patron's account.
import calls { Seen }
import server/backend { Staff, Tx }
import /share/card_numbers { CardNumber }
import ./access
import ./state { State }

// An account, and the card that's on it.
pub data Holder { id: Text, card_number: Text? }

// This also replaces a lost card. All that a patron has is saved under their id, and so stays.
export mutation put_on(_: Staff, edit db: State, edit tx: Tx, seen: Seen<Holder>, number: Text) {
  claim if succeeds {
    card_numbers.parse(number) is some(given) and db.holder_of(given) == seen.value.id
  }

  (id, card) = (copy seen.value.id, read_number(number))
  access.check_may_be_given_library_card(tx.members.get(id))
  seen.check_unchanged(Holder { id, card_number: db.library_cards.get(id) })
  if db.library_card_owners.get(card) is some(owner) and owner != id {
    fail calls.invalid("That number is, or once was, another account's.", field: "number")
  }

  give(edit db, id, card)
}

// This ends the slips for both numbers. One that was made for joining mustn't open this account.
pub fn give(edit db: State, id: Str, card: CardNumber) {
  db.library_card_owners.put(card, id)
  if db.library_cards.get(id) is some(replaced) {
    if replaced == card { return }
    db.slips.remove(replaced)
  }

  db.slips.remove(card)
  db.library_cards.put(id, card)
}

pub fn read_number(typed: Str) -> CardNumber {
  card_numbers.parse(typed)
    else fail calls.invalid("A card's number is 4 to 20 letters and digits.", field: "number")
}
