fn matched(typed: Str, title: Str) -> Int { matches(stems(typed), title) }

test "words match if they're equal or begin with the same four characters, whatever their case" {
  expect matched("Cheap PRINTS in colour", "Cheaper colour printing") == 3
  expect matched("usb", "USB sticks") == 1
  expect matched("head", "Headphones") == 1 and matched("Headphones", "head") == 1
  expect matched("hea", "Headphones") == 0 and matched("Headphones", "hea") == 0
  expect matched("heat", "Headphones") == 0
  expect matched("phone", "Headphones") == 0
}

test "a word is a run of letters and digits" {
  expect matched("print", "Large-print keyboards") == 1
  expect matched("wifi", "free_wifi!") == 1 and matched("wifi", "Wi-Fi") == 0
  expect matched("mp3 365", "MP3s, 365 days") == 1
  expect matched("printer", "🖨\u{fe0f}Printers") == 1
}

test "short and common words are left out, on both sides" {
  word = each("to", "a", "3d", "éé", "The", "AND", "for", "with", "More", "", " ,!")
  expect matched(word, word) == 0
  expect matched("without moreover", "with more") == 0
  expect matched("with more", "without moreover") == 0
  expect matched("without them", "them within") == 2
}

test "words that match each other count as one" {
  expect matched("print, printer or usb", "Print from a phone") == 1
  expect matched("print", "Print on a printer") == 1
}

test "characters are counted and compared in any script" {
  expect matched("ПРИНТЕР", "Второй принтер") == 1 and matched("привет", "принтер") == 0
  expect matched("CAFÉ", "A cafe\u{301}") == 1 and matched("cafe", "A café") == 0
  expect matched("किताब", "नई किताबें") == 1
}

// NOTES.md's rule for matching words, spelled out for ASCII, with no stems. Keep it apart from
// title_words.stet, which it checks.
fn plain_words(title: Str) -> List<Text> {
  spaced = title.lower_ascii().bytes.map(b => if b is 'a'..='z' | '0'..='9' { b } else { ' ' })
  spaced.words().list().map(word => word.utf8_lossy()).filter(word => {
    word.size >= 3 and word is not "the" | "and" | "for" | "with" | "more"
  })
}

fn plain_match(a: Str, b: Str) -> Bool {
  a == b or (a.size >= 4 and b.size >= 4 and a.bytes[..4] == b.bytes[..4])
}

pub fn plain_matches(typed: Str, title: Str) -> Int {
  var distinct = List<Text>()
  for word in plain_words(typed) {
    if not distinct.any(earlier => plain_match(earlier, word)) { distinct.push(word) }
  }

  distinct.count(word => plain_words(title).any(other => plain_match(word, other)))
}

const pieces: List<Text> = ["pri", "PRIN", "t", "the", "With", "more", "usb", "3", " ", " ", "-"]

fn spelled(choices: [u8]) -> Text { choices.map(choice => pieces[choice % pieces.size]).join("") }

test "stems give the same count as comparing each pair of words" (
  typed: List<u8>,
  title: List<u8>,
) {
  expect matched(spelled(typed), spelled(title)) == plain_matches(spelled(typed), spelled(title))
}
