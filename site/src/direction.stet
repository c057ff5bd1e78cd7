// What people write runs in the direction of its own first letter. In markup, its element or field
// says `dir="auto"`. This is for where it's quoted in a plain sentence.
import notices { Notices }

// Unicode's marks set the words apart from the sentence. ASCII has only one direction.
pub fn isolated(words: Str) -> Text {
  if words.bytes.is_ascii() { words } else { "\u{2068}{words}\u{2069}" }
}

// Stet's own notices quote words with no such marks. This draws those that need them, and leaves
// Stet the rest. The layout's `status` ones quote unsent typing, and a form's quote someone else's
// change.
pub view QuotingNotices(status: Bool = false) {
  <Notices status={status} class="quoting screen-only" class.floating={status}>
    view show(notice) {
      text = with_quote_isolated(notice.text)
      if text != notice.text {
        <p class="alert warning row">
          <span>{text}</span>
          <notices.Buttons notice={notice}/>
        </p>
      }
    }
  </Notices>
}

// The quotation may have quotation marks of its own, and has a line for each field.
fn with_quote_isolated(sentence: Str) -> Text {
  (before, rest) = sentence.cut_text("“")
  var parts = (rest else return sentence).split_text("”").list()
  after = parts.pop() else return sentence
  if parts.is_empty() { return sentence }
  quote = parts.join("”").split('\n').list().map(isolated).join("\n")
  "{before}“{quote}”{after}"
}

expect with_quote_isolated("You had typed: “Tea”") == "You had typed: “Tea”"
expect with_quote_isolated("It's “ Saved.") == "It's “ Saved."
expect with_quote_isolated("Now “צה”ל\nTea” again.") == "Now “\u{2068}צה”ל\u{2069}\nTea” again."
