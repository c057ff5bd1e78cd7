// What people write runs in the direction of its own first letter. In markup, its element or field
// says `dir="auto"`. This is for where it's quoted in a plain sentence.

// Unicode's marks set the words apart from the sentence. ASCII has only one direction.
pub fn isolated(words: Str) -> Text {
  if words.bytes.is_ascii() { words } else { "\u{2068}{words}\u{2069}" }
}
