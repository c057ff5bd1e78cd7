// How alike two titles are, word by word.
import unicode

const common_words: List<Text> = ["the", "and", "for", "with", "more"]

// Two words match if they're equal or begin with the same four characters. That's the same as
// having the same stem, which is a word's first four characters, or all of it if it has three.
pub fn stems(title: Str) -> Set<Text> {
  var found = Set<Text>()
  folded = unicode.name_key(title)
  for run in unicode.split_where(folded, c => not unicode.is_word_char(c)) {
    // An accent belongs to its letter, but the mark that ends an emoji doesn't begin a word.
    (_, word) = unicode.split_prefix_where(run, c => unicode.mark_category(c) is not none)
    if word.char_count() > 2 and not common_words.has(word) { found.add(word.first_chars(4)) }
  }

  found
}

// How many of the typed words the title matches.
pub fn matches(typed_stems: Set<Text>, title: Str) -> Int {
  stems(title).count(stem => typed_stems.has(stem))
}
