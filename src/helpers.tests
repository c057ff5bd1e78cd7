// The steps that more than one file's tests take. scenes.tests has the rounds that they start from,
// and main.tests has `play`, which starts the server.
//
// `Server.FILE.NAME(…)` makes the call that the page would. A client's `send` sends it and returns
// the result, or fails as it would on the page. `post_call` returns the whole reply.
import calls { Seen }
import test_tabs { BrowserTab, css }
import time
import server/scenarios {
  Checkpoint, Reply, TestClient, anonymous, as_user, becomes_true, checkpoint, last_as_reply,
}
import /share/voters { Voters }
import ./account { UserName }
import ./library_cards { Holder }
import ./people { Person }
import ./reset
import ./results { RoundResults }
import ./review { Proposal }
import ./roles { Role }
import ./rounds { RoundInfo }
import ./rows/ballot { Answer }
import ./rows/round { HandSize, Minimum, Schedule }
import ./rows/suggestion { Reason, Title, Wording }
import ./slips
import ./suggestions
import ./voting

// ## Accounts

pub fn joined(name: Str) -> TestClient {
  since = checkpoint()
  _ = post_join(name, none)
  as_user(name).with_login(post_join(name, mailed_code(name, since)))
}

pub fn post_join(name: Str, code: Text?) -> Reply {
  anonymous().post_call(Server.account.join(name, "{name}@example.com", "a-password", code))
}

// Returns the code in the newest mail to them, which starts with that or with a link that ends in
// it.
pub fn mailed_code(name: Str, since: Checkpoint) -> Text {
  to_them: Text = "MAIL {name.lower_ascii()}@example.com"
  expect becomes_true(20s, () => not since.outgoing_calls(to_them).is_empty())
  line = copy last_as_reply(since.outgoing_calls(to_them)).body.lines()[0]
  Text(line.cut('#').1 else line)
}

// The settings in `play` add an admin, who is `signed_in("admin")`.
pub fn signed_in(name: Str) -> TestClient {
  as_user(name).with_login(post_sign_in("{name}@example.com"))
}

pub fn signed_in_by_card(name: Str, number: Str, password: Str = "a-password") -> TestClient {
  as_user(name).with_login(post_sign_in(number, password))
}

pub fn post_sign_in(email_or_card: Str, password: Str = "a-password") -> Reply {
  anonymous().post_call(Server.account.sign_in(email_or_card, password))
}

// The name of whoever that signs in, if anyone.
pub fn who_signs_in(email_or_card: Str, password: Str = "a-password") -> Text? {
  reply = post_sign_in(email_or_card, password)
  if reply.status() != 200 { return none }
  as_user("someone").with_login(reply).send(Server.account.me()).name
}

// Returns someone whom the admin has invited, and their account's id.
pub fn invited(name: Str, role: Role = :patron) -> (TestClient, Text) {
  (admin, since) = (signed_in("admin"), checkpoint())
  admin.send(Server.people.invite(name, "{name}@example.com", role))
  anonymous().send(Server.reset.set_password(mailed_code(name, since), "a-password"))
  (signed_in(name), id_of(admin, name))
}

pub fn listed(staff: TestClient, name: Str) -> Person {
  everyone = staff.send(Server.people.list())
  copy everyone.first_where(it => it.name.lower_ascii() == name) else panic("not listed")
}

pub fn id_of(staff: TestClient, name: Str) -> Text { listed(staff, name).id }

// ## Library cards and slips

pub fn holder(librarian: TestClient, name: Str) -> Seen<Holder> {
  person = listed(librarian, name)
  Seen.of(Holder { id: person.id, card_number: person.card_number })
}

pub fn put_card(librarian: TestClient, name: Str, number: Str) {
  librarian.send(Server.library_cards.put_on(holder(librarian, name), number))
}

pub const another_accounts = "That number is, or once was, another account's."

// Returns its code.
pub fn make_slip(number: Str) -> Text { signed_in("admin").send(Server.slips.make(number)) }

pub fn post_slip(
  number: Str,
  code: Str,
  name: UserName? = none,
  password: Str = "a-password",
) -> Reply {
  anonymous().post_call(Server.slips.redeem(number, code, name, password))
}

pub fn joined_by_slip(name: Str, number: Str) -> TestClient {
  as_user(name).with_login(post_slip(number, make_slip(number), UserName.of(name)))
}

// Has a slip set the card's password to "a-new-password", and signs in with that.
pub fn let_back_in(number: Str) -> TestClient {
  expect post_slip(number, make_slip(number), none, "a-new-password").status() == 200
  signed_in_by_card("bo", number, "a-new-password")
}

// ## Suggestions

// Returns the new suggestion's id.
pub fn suggest(patron: TestClient, title: Title) -> Text {
  patron.send(Server.suggestions.send(Wording { title }))
}

// What a librarian sees of a suggestion that's waiting.
pub fn as_sent(id: Str, title: Title) -> Seen<Proposal> {
  Seen.of(Proposal { id, wording: Wording { title }, status: :waiting })
}

// Has a patron make a suggestion and a librarian approve it, and returns its id.
pub fn approved(librarian: TestClient, author: TestClient, title: Title) -> Text {
  id = suggest(author, title)
  librarian.send(Server.review.approve(as_sent(id, title)))
  id
}

// The same, but the librarian declines it.
pub fn declined(librarian: TestClient, author: TestClient, title: Title, reason: Reason) -> Text {
  id = suggest(author, title)
  librarian.send(Server.review.decline(as_sent(id, title), reason))
  id
}

// Approves whichever suggestion has waited longest, and returns it.
pub fn approve_first(librarian: TestClient) -> Proposal {
  proposal = copy librarian.send(Server.review.queue()).waiting[0].proposal
  librarian.send(Server.review.approve(Seen.of(proposal)))
  proposal
}

// ## Dealing and answering

// Asks for a hand, and returns the titles in it.
pub fn dealt(patron: TestClient) -> List<Text> {
  patron.send(Server.voting.deal())
  patron.send(Server.voting.hand()).suggestions.map(it => it.wording.title)
}

// Answers the suggestion in the patron's hand that has this title.
pub fn say(patron: TestClient, title: Str, answer: Answer) {
  hand = patron.send(Server.voting.hand()).suggestions
  found = hand.first_where(it => it.wording.title == title) else panic("it wasn't dealt")
  patron.send(Server.voting.answer(found.id, answer))
}

// Asks for a hand, gives the same answer to all of it, and returns its titles.
pub fn play_hand(patron: TestClient, answer: Answer) -> List<Text> {
  titles = dealt(patron)
  for title in titles { say(patron, title, answer) }
  titles
}

// ## Rounds and results

// A scene starts just after 09:00 UTC on March 1, 2027.
pub fn at(text: Str) -> Moment { time.parse("{text}:00Z") else panic("that isn't a time") }

pub const usual_closing_time = "2027-03-15T18:00"

pub fn start_round(
  librarian: TestClient,
  minimum: Minimum = 2,
  hand_size: HandSize = 3,
  closes: Str = usual_closing_time,
  title: Str = "Spring ideas",
  voters: Voters = :anyone,
) {
  schedule = Schedule { title, closes_at: at(closes) }
  librarian.send(Server.rounds.start(schedule, minimum, hand_size, voters))
}

pub fn latest_round(librarian: TestClient) -> RoundInfo {
  librarian.send(Server.rounds.latest()) else panic("no round has started")
}

pub fn end_and_publish(librarian: TestClient, number: Int = 1) {
  librarian.send(Server.rounds.end_now(number))
  librarian.send(Server.results.publish(number, ""))
}

// A number of none asks for the latest.
pub fn results_for(reader: TestClient, number: Int? = 1) -> RoundResults {
  reader.send(Server.results.of_round(number)) else panic("no round has been published")
}

// ## On the page

pub const title_field = "Your suggestion"
pub const details_field = "Why would it help? (optional)"

pub fn sign_in_by_form(tab: BrowserTab, email_or_card: Str, password: Str = "a-password") {
  tab.type("Email or card number", email_or_card)
  tab.type("Password", password)
  tab.click("Sign in")
}

pub fn join_by_form(tab: BrowserTab, name: Str) {
  tab.click("Create an account")
  tab.type("Email", "{name}@example.com")
  tab.type("Name", name)
  tab.type("Password", "a-password")
  since = checkpoint()
  tab.click("Join")
  tab.type("Code", mailed_code(name, since))
  tab.click("Join")
}

// Returns the code as it's printed.
pub fn make_slip_by_form(desk: BrowserTab, number: Str) -> Text {
  desk.click("Make a slip")
  expect desk.has_text(css("dialog"), "put the card on that account instead")
  desk.type("Card number", number)
  desk.click("Make the slip")
  copy desk.texts(css(".slip dd"))[1]
}

pub fn use_slip_by_form(tab: BrowserTab, number: Str, code: Str, name: Str, password: Str) {
  tab.type("Card number", number)
  tab.type("Code", code)
  tab.type("Name", name)
  tab.type("Choose a password", password)
  tab.click("Use the slip")
}
