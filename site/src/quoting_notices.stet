// Some of Stet's own notices quote what a person typed. This is all that the app does about those:
// - A visitor gets none, since the next person at the computer would read it.
// - A quotation is set apart from its sentence, so that it runs in its own direction.
import notices { Notices }
import ./direction { isolated }

// For the layout. These quote typing that Stet can't put back, or that's refused after its form has
// gone.
pub view PageNotices(is_visitor: Bool) {
  // This runs before they're shown.
  task dismiss_quotes {
    run while is_visitor
    restart on notices.all

    for notice in notices.all {
      if not notice.quote.is_empty() { notice.choose(:dismiss) }
    }
  }

  <IsolatedQuotes status={true}/>
}

// For a form that edits people's words. These quote a change that someone else has made meanwhile.
pub view FormNotices() { <IsolatedQuotes status={false}/> }

// This draws only the notices whose quotations need isolating, and leaves Stet the rest.
view IsolatedQuotes(status: Bool) {
  <Notices status={status} class="quoting screen-only" class.floating={status}>
    view show(notice) {
      text = with_quote_isolated(notice.text)
      if text != notice.text {
        <p class="alert warning row">
          <span>{text}</span>
          <notices.Buttons notice={notice}/>
        </p>
      }
    }
  </Notices>
}

// The quotation may have quotation marks of its own, and has a line for each field.
fn with_quote_isolated(sentence: Str) -> Text {
  (before, rest) = sentence.cut_text("“")
  var parts = (rest else return sentence).split_text("”").list()
  after = parts.pop() else return sentence
  if parts.is_empty() { return sentence }
  quote = parts.join("”").split('\n').list().map(isolated).join("\n")
  "{before}“{quote}”{after}"
}

expect with_quote_isolated("You had typed: “Tea”") == "You had typed: “Tea”"
expect with_quote_isolated("It's “ Saved.") == "It's “ Saved."
expect with_quote_isolated("Now “צה”ל\nTea” again.") == "Now “\u{2068}צה”ל\u{2069}\nTea” again."
