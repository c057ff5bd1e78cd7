// These tests break each rule in rules.stet on purpose. The mutations never do, so nothing else
// would notice if a rule were weakened or removed.
import ./saved/suggestion { Wording }

fn by(author_id: Str) -> Suggestion {
  Suggestion { author_id, wording: Wording { title: "A quiet row" }, sent_at: Moment.epoch() }
}

// Lee is a librarian, and everyone else is a patron. Ann has made one suggestion.
fn is_allowed(user_id: Str, make_edit: fn(edit State)) -> Bool {
  var before = State {}
  before.suggestions.insert("waiting", by("ann"))
  role = if user_id == "lee" { Role.librarian } else { Role.patron }
  var after = copy before, tx = saved_state.fake_tx(user_id, Moment.epoch(), role.rank())
  make_edit(edit after)
  saved_state.run_rules(before, after, edit tx)
  tx.broken_rule is none
}

test "only a librarian can set someone else's name" {
  expect is_allowed(each("ann", "lee"), db => db.names.put("ann", "Ann"))
  expect not is_allowed("bo", db => db.names.put("ann", "Ann"))
}

test "only its author writes or withdraws a suggestion" {
  expect is_allowed("ann", db => db.suggestions.put("new", by("ann")))
  expect not is_allowed("bo", db => db.suggestions.put("new", by("ann")))
  expect not is_allowed("bo", db => db.suggestions.put("waiting", by("bo")))
  expect not is_allowed("bo", db => db.suggestions.remove("waiting"))
}
