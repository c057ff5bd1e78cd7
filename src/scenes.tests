// The rounds that more than one file's tests start from. Ann, who joined by email, wrote every
// suggestion in them.
import server/scenarios { TestClient }
import /share/voters { Voters }
import ./helpers {
  approved, dealt, joined, joined_by_slip, say, signed_in, start_round, usual_closing_time,
}
import ./rows/ballot { Answer }
import ./rows/round { HandSize, Minimum }

// Opens a round in which these are approved, and returns their ids.
pub fn round_of_anns(
  titles: [Str],
  minimum: Minimum = 2,
  hand_size: HandSize = 2,
  closes: Str = usual_closing_time,
  voters: Voters = :anyone,
) -> List<Text> {
  (admin, ann) = (signed_in("admin"), joined("ann"))
  start_round(admin, minimum, hand_size, closes, voters: voters)
  titles.map(title => approved(admin, ann, title))
}

// ## Card holders' rounds

pub const colour = "Cheaper colour printing"
pub const printer = "A second printer"
pub const usb = "USB sticks for sale"

// `ids` are those of Ann's suggestions.
pub data Library {
  admin: TestClient,
  ann: TestClient,
  bo: TestClient,
  cy: TestClient,
  ids: List<Text>,
}

// Bo Jones has the card 2222 and Cy Young has 3333, and neither has an email.
pub fn open_library(titles: [Str] = [colour, printer, usb]) -> Library {
  ids = round_of_anns(titles, minimum: 1, hand_size: 3, voters: :card_holders)
  (bo, cy) = (joined_by_slip("Bo Jones", "2222"), joined_by_slip("Cy Young", "3333"))
  Library { admin: signed_in("admin"), ann: signed_in("ann"), bo, cy, ids }
}

// Bo has the card 2222 and no email, and is dealt A, B and C. Returns him, and their ids.
pub fn deal_to_bo() -> (TestClient, List<Text>) {
  ids = round_of_anns(["A", "B", "C"], minimum: 1, hand_size: 3, voters: :card_holders)
  bo = joined_by_slip("bo", "2222")
  expect dealt(bo) == ["A", "B", "C"]
  (bo, ids)
}

// ## Rounds that have answers

const voted_titles: [Str] = ["Headphones", "A quiet row", "Longer sessions", "A scanner"]

// Four patrons answer, and a fifth is dealt a hand and leaves. With a minimum of 3:
//
//     A quiet row       3 yes  0 no  1 skip    100%, first
//     Headphones        2 yes  1 no  1 skip     67%, second
//     Longer sessions   1 yes  3 no             25%, third
//     A scanner         2 yes  0 no  2 skips   not ranked
//
// Returns their ids, in the order of `voted_titles`.
pub fn hold_a_vote() -> List<Text> {
  ids = round_of_anns(voted_titles, minimum: 3, hand_size: 4)
  answer_all("bo", [:yes, :yes, :no, :yes])
  answer_all("cy", [:no, :yes, :no, :skip])
  answer_all("di", [:skip, :yes, :yes, :skip])
  answer_all("ed", [:yes, :skip, :no, :yes])
  _ = dealt(joined("flo"))
  ids
}

fn answer_all(name: Str, answers: [Answer]) {
  patron = joined(name)
  _ = dealt(patron)
  for i, title in voted_titles { say(patron, title, answers[i]) }
}

// This round has a minimum of 2, and closes at 09:05. Returns the ids of A, B and C.
//
//     A   Bo and Cy say yes, and Di says no
//     B   Bo says no, and Cy skips it
//     C   nobody answers
pub fn hold_a_short_vote(di_says: Answer? = :no) -> List<Text> {
  ids = round_of_anns(["A", "B", "C"], minimum: 2, hand_size: 3, closes: "2027-03-01T09:05")
  (bo, cy, di) = (joined("bo"), joined("cy"), joined("di"))
  _ = (dealt(bo), dealt(cy), dealt(di))
  say(bo, "A", :yes)
  say(cy, "A", :yes)
  if di_says is some(answer) { say(di, "A", answer) }
  say(bo, "B", :no)
  say(cy, "B", :skip)
  ids
}
