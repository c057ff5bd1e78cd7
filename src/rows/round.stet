// A round of voting, as it's saved.
import server/store
import /share/voters { Voters }

pub type RoundTitle = Text
  where not it.is_blank() and it.char_count() <= 60, "Name the round, in up to 60 characters."

pub type Minimum = Int where 1 <= it <= 1_000, "Choose a number from 1 to 1,000."
pub type HandSize = Int where 2 <= it <= 6, "Choose a number from 2 to 6."

// The part of a round that a librarian can change while it's open.
pub data Schedule { title: RoundTitle, closes_at: Moment }

// `minimum` is how many yes or no answers a suggestion needs to be ranked. It and `voters` are
// fixed at the start, so that nobody can tune them after seeing the scores. `has_ended` is saved
// because the server's clock can be set back. It may be a moment late, so ask `State.is_open`.
pub data Round {
  schedule: Schedule,
  minimum: Minimum,
  hand_size: HandSize,
  has_ended: Bool = false,
  voters: Voters = :anyone,  // Rounds that were saved before there was a choice rely on this.
}

pub data RoundIndexes { closing: store.Due }

pub RoundIndexes is store.Indexes<Int, Round> {
  fn add_keys(edit self, _number: Int, round: Round) {
    if not round.has_ended { @closing.add(round.schedule.closes_at) }
  }
}

pub type Stage = open | ended | published

// How many patrons answered anything while a round was open, and how many answers they gave.
pub data Turnout { patrons: Int, answers: Int }
