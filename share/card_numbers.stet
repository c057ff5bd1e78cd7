// The number on a library card.

// As it's saved and shown. It's text, since leading zeros count.
pub type CardNumber = Text
  where 4 <= it.size <= 20 and it.bytes.all(byte => byte is 'A'..='Z' | '0'..='9')

pub fn parse(typed: Str) -> CardNumber? { CardNumber.of(tidy(typed)) }

// Spaces, hyphens and case mean nothing in a card's number or a slip's code.
pub fn tidy(typed: Str) -> Text { typed.trim().replace(" ", "").replace("-", "").upper_ascii() }

expect parse("2100 1234-5678\n") == "210012345678" and parse("ab-12") == "AB12"
expect parse("01234") == "01234" and parse("1234") == "1234"
expect parse("1".repeat(20)) is not none and parse("1".repeat(21)) is none
expect parse(each("", "123", "1-2 3", "----", "ann@example.com", "12.34", "ÄB12")) is none
