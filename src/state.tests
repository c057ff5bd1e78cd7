// These tests break each rule in rules.stet on purpose. The mutations never do, so nothing else
// would notice if a rule were weakened or removed.
import ./rows/round { Minimum, Schedule }
import ./rows/suggestion { Status, Wording }

const closing_time = Moment.epoch() + 1h

fn spring(minimum: Minimum = 1, closes_at: Moment = closing_time) -> Round {
  Round { schedule: Schedule { title: "Spring ideas", closes_at }, minimum, hand_size: 2 }
}

fn by(author_id: Str, status: Status = :waiting) -> Suggestion {
  Suggestion {
    author_id,
    wording: Wording { title: "A quiet row" },
    sent_at: Moment.epoch(),
    status,
  }
}

fn deal(edit db: State, patron_id: Str, id: Str, hand: Int = 1) {
  db.dealt.put((patron_id, id), DealtSuggestion { hand, position: 0 })
}

// Deals all that's in `open_round`.
fn deal_both(edit db: State, patron_id: Str) {
  for id in ["approved", "answered"] { deal(edit db, patron_id, id) }
}

fn answer(edit db: State, patron_id: Str, id: Str, given: Answer, round: Int = 1) {
  db.ballots.put((patron_id, id), Private(patron_id, Ballot { answer: given, round }))
}

// Lee is a librarian, and everyone else is a patron. Round 1 is open until `closing_time`, and Ann
// has one suggestion waiting and two approved. Cy has answered one of those, and holds the other.
fn open_round() -> State {
  var db = State {}
  db.rounds.insert(1, spring())
  db.suggestions.insert("waiting", by("ann"))
  db.suggestions.insert("approved", by("ann", :approved(1)))
  db.suggestions.insert("answered", by("ann", :approved(1)))
  deal_both(edit db, "cy")
  answer(edit db, "cy", "answered", :yes)
  db
}

fn is_allowed(
  user_id: Str,
  now: Moment = Moment.epoch(),
  before: State = open_round(),
  make_edit: fn(edit State),
) -> Bool {
  role = if user_id == "lee" { Role.librarian } else { Role.patron }
  var after = copy before, tx = saved_state.fake_tx(user_id, now, role.rank())
  make_edit(edit after)
  saved_state.run_rules(before, after, edit tx)
  tx.broken_rule is none
}

test "only a librarian can set someone else's name" {
  expect is_allowed(each("ann", "lee"), db => db.names.put("ann", "Ann"))
  expect not is_allowed("bo", db => db.names.put("ann", "Ann"))
}

test "only its author writes or withdraws a suggestion" {
  expect is_allowed("ann", db => db.suggestions.put("new", by("ann")))
  expect not is_allowed("bo", db => db.suggestions.put("new", by("ann")))
  expect not is_allowed("bo", db => db.suggestions.put("waiting", by("bo")))
  expect not is_allowed(each("bo", "lee"), db => db.suggestions.remove("waiting"))
  expect is_allowed("ann", db => reword(edit db, "waiting"))
  expect not is_allowed(each("bo", "lee"), db => reword(edit db, "waiting"))
}

fn reword(edit db: State, id: Str) {
  _ = db.suggestions.update(id, suggestion => { suggestion.wording.title = "A loud row" })
}

test "only a librarian reviews a suggestion, and never their own" {
  status: Status = each(:approved(1), :declined("No room."))
  expect is_allowed("lee", db => db.suggestions.put("waiting", by("ann", status)))
  expect not is_allowed(each("ann", "bo"), db => db.suggestions.put("waiting", by("ann", status)))
  expect not is_allowed("ann", db => db.suggestions.put("new", by("ann", status)))

  var before = open_round()
  before.suggestions.insert("own", by("lee"))
  for id in ["new", "own"] {
    expect not is_allowed("lee", before: before, db => db.suggestions.put(id, by("lee", status)))
  }
}

test "a librarian doesn't take out their own suggestion, or change why it was declined" {
  var before = open_round()
  before.suggestions.insert("in voting", by("lee", :approved(1)))
  before.suggestions.insert("declined", by("lee", :declined("No room.")))
  (id, status): (Str, Status) =
    each(("in voting", :taken_out(1, "It's losing.")), ("declined", :declined("Too good.")))
  expect not is_allowed("lee", before: before, db => db.suggestions.put(id, by("lee", status)))
}

test "only its author sends a declined suggestion back for review, or moves it in the queue" {
  var before = open_round()
  before.suggestions.insert("declined", by("ann", :declined("No room.")))
  (id, sent_at): (Str, Moment) = each(("declined", Moment.epoch()), ("waiting", closing_time))
  sent_again = Suggestion { ..by("ann"), sent_at }
  expect is_allowed("ann", before: before, db => db.suggestions.put(id, sent_again))
  expect not is_allowed(each("bo", "lee"), before: before, db => db.suggestions.put(id, sent_again))
}

test "a librarian doesn't suggest, but can withdraw what they suggested as a patron" {
  var before = open_round()
  before.suggestions.insert("own", by("lee"))
  expect not is_allowed("lee", db => db.suggestions.put("new", by("lee")))
  expect not is_allowed("lee", before: before, db => reword(edit db, "own"))
  expect is_allowed("lee", before: before, db => db.suggestions.remove("own"))
}

test "an approved suggestion is never reworded or deleted" {
  expect not is_allowed("ann", db => reword(edit db, "approved"))
  expect not is_allowed("ann", db => db.suggestions.remove("approved"))
  expect not is_allowed(each("ann", "lee"), db => db.suggestions.put("approved", by("ann")))
}

test "a suggestion joins or leaves a round while that's open" {
  (id, status): (Str, Status) =
    each(("waiting", :approved(1)), ("approved", :taken_out(1, "A duplicate.")))
  expect is_allowed("lee", db => db.suggestions.put(id, by("ann", status)))
  expect not is_allowed("lee", closing_time, db => db.suggestions.put(id, by("ann", status)))
  expect not is_allowed("lee", db => db.suggestions.put(id, by("ann", :approved(2))))
}

test "a suggestion is taken out only of the round that it's in, and stays out" {
  var before = open_round()
  before.suggestions.insert("out", by("ann", :taken_out(1, "A duplicate.")))
  (id, status): (Str, Status) = each(
    ("waiting", :taken_out(1, "A duplicate.")),
    ("approved", :taken_out(2, "A duplicate.")),
    ("out", :taken_out(2, "A duplicate.")),
    ("out", :approved(1)),
  )
  expect not is_allowed("lee", before: before, db => db.suggestions.put(id, by("ann", status)))
}

test "only a librarian runs a round" {
  extended = spring(closes_at: closing_time + 24h)
  expect is_allowed("lee", db => db.rounds.put(1, extended))
  expect not is_allowed("ann", db => db.rounds.put(1, extended))
}

test "rounds come one at a time, keep their minimum and who may vote, and never reopen" {
  expect not is_allowed("lee", db => db.rounds.put(1, Round { ..spring(), voters: :card_holders }))
  expect not is_allowed("lee", db => db.rounds.put(2, spring()))
  expect not is_allowed("lee", db => db.rounds.put(1, spring(minimum: 2)))
  expect not is_allowed("lee", db => db.rounds.remove(1))
  expect not is_allowed(
    "lee",
    closing_time,
    db => db.rounds.put(1, spring(closes_at: closing_time + 24h)),
  )
}

test "a job can save a round's ending once its closing time has come, and change nothing else" {
  ended = Round { ..spring(), has_ended: true }
  expect is_allowed("", closing_time, db => db.rounds.put(1, ended))
  expect not is_allowed("", closing_time - 1ms, db => db.rounds.put(1, ended))
  expect not is_allowed(each("", "lee"), closing_time, db => db.rounds.put(1, Round {
    ..ended,
    minimum: 2,
  }))
}

test "a round whose ending is saved stays closed, even if the clock is set back" {
  var before = open_round()
  before.rounds.put(1, Round { ..spring(), has_ended: true })
  now = each(Moment.epoch(), closing_time)
  expect not is_allowed("lee", now, before, db => db.rounds.put(1, spring()))
  expect not is_allowed("cy", now, before, db => answer(edit db, "cy", "approved", :no))
  expect not is_allowed("bo", now, before, db => deal_both(edit db, "bo"))
}

test "a patron is dealt only other people's suggestions from the open round" {
  expect is_allowed("bo", db => deal_both(edit db, "bo"))
  expect not is_allowed("ann", db => deal_both(edit db, "ann"))
  expect not is_allowed("lee", db => deal_both(edit db, "lee"))
  expect not is_allowed("cy", db => deal_both(edit db, "bo"))
  expect not is_allowed("bo", db => deal(edit db, "bo", each("waiting", "missing")))
  expect not is_allowed("bo", closing_time, db => deal_both(edit db, "bo"))
}

// A third suggestion has been approved since Cy's hand was dealt.
fn round_of_three() -> State {
  var db = open_round()
  db.suggestions.insert("late", by("ann", :approved(1)))
  db
}

fn may_deal(patron_id: Str, ids: [Str], before: State = round_of_three()) -> Bool {
  is_allowed(patron_id, before: before, db => {
    for id in ids { deal(edit db, patron_id, id) }
  })
}

test "a patron is dealt the least answered suggestions that they haven't seen" {
  expect may_deal("bo", ["approved", "late"])
  expect not may_deal("bo", [each("approved", "late"), "answered"])
}

test "a patron isn't dealt their own suggestion, even in a hand of the right size" {
  var before = round_of_three()
  before.suggestions.insert("own", by("bo", :approved(1)))
  expect may_deal("bo", ["approved", "late"], before)
  expect not may_deal("bo", ["approved", "own"], before)
}

test "a hand is the round's size, or all that's left for the patron if that's fewer" {
  expect not may_deal("bo", ["late"])
  expect not may_deal("bo", ["approved", "late", "answered"])

  var before = open_round()
  before.suggestions.put("answered", by("bo", :approved(1)))
  expect may_deal("bo", ["approved"], before)
}

test "a patron is dealt no more until they've answered those that they hold" {
  expect not may_deal("cy", ["late"])

  var answered = round_of_three(), taken_out = round_of_three()
  answer(edit answered, "cy", "approved", :skip)
  taken_out.suggestions.put("approved", by("ann", :taken_out(1, "A duplicate.")))
  expect may_deal("cy", ["late"], answered) and may_deal("cy", ["late"], taken_out)
}

test "a patron answers only what they were dealt, while its round is open" {
  expect is_allowed("cy", db => answer(edit db, "cy", "approved", :no))
  expect not is_allowed("bo", db => answer(edit db, each("bo", "cy"), "approved", :no))
  expect not is_allowed("cy", closing_time, db => answer(edit db, "cy", "approved", :no))
}

test "an answer is saved with the round that it was given in" {
  given = each(Answer.yes, Answer.no, Answer.skip)
  expect is_allowed("cy", db => answer(edit db, "cy", "approved", given, round: 1))
  expect not is_allowed("cy", db => answer(edit db, "cy", "approved", given, round: each(0, 2)))
}

test "nothing is dealt to a patron twice, and no answer is changed or removed" {
  expect not is_allowed("cy", db => deal(edit db, "cy", "approved", hand: 2))
  expect not is_allowed("cy", db => db.dealt.remove(("cy", "approved")))
  expect not is_allowed("cy", db => answer(edit db, "cy", "answered", :no))
  expect not is_allowed(each("cy", "lee"), db => db.ballots.remove(("cy", "answered")))
}

fn publish(edit db: State, message: Str = "") {
  db.publications.put(1, Publication {
    published_at: closing_time,
    message,
    standings: db.rank_round(1),
    turnout: db.turnout(1),
  })
}

fn published_round() -> State {
  var db = open_round()
  publish(edit db)
  db
}

test "results are published once, after their round, and are what the answers add up to" {
  expect is_allowed("lee", closing_time, db => publish(edit db))
  expect not is_allowed("ann", closing_time, db => publish(edit db))
  expect not is_allowed("lee", db => publish(edit db))
  expect not is_allowed("lee", closing_time, published_round(), db => publish(edit db, "Again"))
  expect not is_allowed("lee", closing_time, published_round(), db => db.publications.remove(1))
  expect not may_publish_with(rigged => rigged.standings.reverse())
}

test "published results have the true turnout and date" {
  expect may_publish_with(results => { results.turnout = Turnout { patrons: 1, answers: 1 } })
  expect not may_publish_with(rigged => { rigged.turnout.patrons += 1 })
  expect not may_publish_with(rigged => { rigged.turnout.answers += 1 })
  expect not may_publish_with(rigged => { rigged.published_at = Moment.epoch() })
}

fn may_publish_with(make_edit: fn(edit Publication)) -> Bool {
  is_allowed("lee", closing_time, db => {
    publish(edit db)
    _ = db.publications.update(1, make_edit)
  })
}

test "a published round stays closed, even if the clock is set back" {
  expect not is_allowed(
    "cy",
    Moment.epoch(),
    published_round(),
    db => answer(edit db, "cy", "approved", :no),
  )
}

fn start_next_round(edit db: State, carrying: [Str]) {
  db.rounds.insert(2, spring(closes_at: closing_time + 24h))
  for id in carrying {
    _ = db.suggestions.update(id, suggestion => { suggestion.status = :approved(2) })
  }
}

fn may_carry_over(ids: [Str], before: State = published_round()) -> Bool {
  is_allowed("lee", closing_time, before, db => start_next_round(edit db, ids))
}

test "only a suggestion that had no rank is carried into the next round" {
  expect may_carry_over(["approved"])
  expect not may_carry_over(["answered"]) and not may_carry_over(["approved", "answered"])
}

test "a new round takes in every suggestion that the last couldn't rank" {
  expect not may_carry_over([])
}

test "a librarian's own suggestion is carried over like any other" {
  var before = open_round()
  before.suggestions.insert("own", by("lee", :approved(1)))
  publish(edit before)
  expect may_carry_over(["approved", "own"], before)
  expect not may_carry_over(["approved"], before)
}

test "only a librarian replies, and only to a published rank" {
  reply = SavedReply { plan: :planned, note: "" }
  expect is_allowed("lee", closing_time, published_round(), db => db.replies.put("answered", reply))
  expect not is_allowed(
    "ann",
    closing_time,
    published_round(),
    db => db.replies.put("answered", reply),
  )
  expect not is_allowed("lee", closing_time, db => db.replies.put("answered", reply))
}

test "only a librarian hides or shows a suggestion, and only one that's in published results" {
  (id, published) = (each("answered", "approved"), published_round())
  expect is_allowed("lee", closing_time, published, db => db.hidden.put(id, ()))
  expect not is_allowed(each("ann", "bo"), closing_time, published, db => db.hidden.put(id, ()))
  expect not is_allowed("lee", closing_time, db => db.hidden.put(id, ()))
  expect not is_allowed("lee", closing_time, published, db => db.hidden.put("waiting", ()))

  var hidden = copy published
  hidden.hidden.put(id, ())
  expect is_allowed("lee", closing_time, hidden, db => db.hidden.remove(id))
  expect not is_allowed("ann", closing_time, hidden, db => db.hidden.remove(id))
}

fn give_card(edit db: State, id: Str, number: CardNumber) {
  db.library_card_owners.put(number, id)
  db.library_cards.put(id, number)
}

// Bo's card is 7777, and was 1111.
fn round_with_bos_card() -> State {
  var db = open_round()
  give_card(edit db, "bo", "1111")
  give_card(edit db, "bo", "7777")
  db
}

test "a library card only ever belongs to one account" {
  before = round_with_bos_card()
  number: CardNumber = each("1111", "7777")
  expect is_allowed("lee", before: before, db => give_card(edit db, "bo", number))
  expect not is_allowed("lee", before: before, db => give_card(edit db, "di", number))
  expect not is_allowed("lee", before: before, db => db.library_cards.put("di", number))
  expect not is_allowed("lee", before: before, db => db.library_cards.put("di", "2222"))
  expect not is_allowed("lee", before: before, db => db.library_card_owners.remove(number))
}

test "only a librarian puts a card on an account that exists" {
  expect is_allowed("lee", db => give_card(edit db, "bo", "1111"))
  expect not is_allowed(each("bo", "di", ""), db => give_card(edit db, "bo", "1111"))
  expect not is_allowed("bo", db => db.library_card_owners.put("1111", "bo"))
  expect not is_allowed(
    "bo",
    before: round_with_bos_card(),
    db => db.library_cards.put("bo", "1111"),
  )
}

test "in a card holders' round, only an account with a library card is dealt anything or answers" {
  var before = round_with_bos_card()
  before.rounds.put(1, Round { ..spring(), voters: :card_holders })
  expect is_allowed("bo", before: before, db => deal_both(edit db, "bo"))
  expect not is_allowed("di", before: before, db => deal_both(edit db, "di"))
  expect not is_allowed("cy", before: before, db => answer(edit db, "cy", "approved", :no))

  give_card(edit before, "cy", "5555")
  expect is_allowed("cy", before: before, db => answer(edit db, "cy", "approved", :no))
}

const unused_slip = Slip { code_hash: [0; 32], expires_at: closing_time }

// There's a slip for Bo's card, and one for the new card 8888. Bo has no email, and Di has.
fn desk() -> State {
  var db = round_with_bos_card()
  for id in ["bo", "di"] { db.names.insert(id, "Someone") }
  db.without_email.insert("bo", ())
  for number in ["7777", "8888"] { db.slips.insert(number, unused_slip) }
  db
}

fn join_with(edit db: State, id: Str, number: CardNumber) {
  give_card(edit db, id, number)
  db.slips.remove(number)
}

test "a patron gives themselves a card only by joining with its slip, in time" {
  expect is_allowed("ed", before: desk(), db => join_with(edit db, "ed", "8888"))
  expect not is_allowed("ed", closing_time, desk(), db => join_with(edit db, "ed", "8888"))
  expect not is_allowed("ed", before: desk(), db => join_with(edit db, "ed", "9999"))
  expect not is_allowed(each("di", "ed"), before: desk(), db => join_with(edit db, "di", "8888"))
}

test "an account has no email only if it joined that way, and then never has one" {
  id = each("ed", "di")
  expect (id == "ed") == is_allowed("lee", before: desk(), db => {
    join_with(edit db, id, "8888")
    db.without_email.put(id, ())
  })

  expect not is_allowed(each("bo", "lee"), before: desk(), db => db.without_email.remove("bo"))
}

test "only a librarian makes a slip, and never for a replaced card or an account with an email" {
  var before = desk()
  give_card(edit before, "di", "5555")
  before.slips.remove("7777")
  expect is_allowed("lee", before: before, db => db.slips.put(each("7777", "9999"), unused_slip))
  expect not is_allowed(each("bo", ""), before: before, db => db.slips.put("9999", unused_slip))
  expect not is_allowed(
    "lee",
    before: before,
    db => db.slips.put(each("1111", "5555"), unused_slip),
  )
}

test "a slip ends when its card is replaced or put on an account" {
  left = each(none, some("7777"), some("8888"))
  expect (left is none) == is_allowed("lee", before: desk(), db => {
    give_card(edit db, "bo", "8888")
    for number in ["7777", "8888"].filter(it => it != left) { db.slips.remove(number) }
  })
}

test "using a slip seals all that its account has answered, for good" {
  var before = desk()
  for id in ["approved", "answered"] { answer(edit before, "bo", id, :yes) }
  ids: List<Text> = each([], ["approved"], ["approved", "answered"])
  expect (ids.size == 2) == is_allowed("", before: before, db => {
    db.slips.remove("7777")
    for id in ids { db.sealed.put(("bo", id), ()) }
  })

  before.seal_answers("bo")
  expect not is_allowed(
    each("bo", "lee"),
    before: before,
    db => db.sealed.remove(("bo", "approved")),
  )
}
