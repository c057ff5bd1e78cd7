// What's saved when a patron is dealt a suggestion, and when they answer it.
import server/private_rows { Private }
import server/store

// A patron's id and a suggestion's. Both tables are keyed by it, so there's no room for a second
// card or a second answer.
pub type CardKey = (Text, Text)

// `hand` counts the patron's hands from 1, and `position` is the card's place in that one.
pub data Card { hand: Int, position: Int }

pub data CardIndexes { suggestion: store.Index<Text> }

pub CardIndexes is store.Indexes<CardKey, Card> {
  fn add_keys(edit self, key: CardKey, _card: Card) { @suggestion.add(key.1) }
}

pub type Answer = yes | no | skip

pub data Ballot { answer: Answer, round: Int }

// Scores are counted from these, so there are no totals that could drift from the answers.
pub data BallotIndexes {
  suggestion: store.Index<Text>,
  answer: store.Index<(Text, Int)>,  // a suggestion's id, and the number of an Answer's case
  round: store.Index<Int>,
}

pub BallotIndexes is store.Indexes<CardKey, Private<Ballot>> {
  fn add_keys(edit self, key: CardKey, stored: Private<Ballot>) {
    @suggestion.add(key.1)
    @answer.add((key.1, Int(stored.read_for_index(@answer).answer)))
    @round.add(stored.read_for_index(@round).round)
  }
}
