// Lets the People table find a library card however its number is typed.
import fields
import ../../share/card_numbers
import ../../src/people { Person }

// A card may be typed or scanned with spaces and hyphens, which its listed number doesn't have. So
// a row whose card matches also holds the search itself, for the table to find.
pub data Row { person: Person, card_as_typed: Text }

pub Row is fields.Fields

pub fn row_for(person: Person, search: Str) -> Row {
  is_match = person.card_number?.contains(card_numbers.tidy(search)) == true
  Row { person, card_as_typed: if is_match { search } else { "" } }
}
