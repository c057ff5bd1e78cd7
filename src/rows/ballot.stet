// What's saved when a patron answers a suggestion.
import server/private_rows { Private }
import server/store
import ./dealt_suggestion { DealtKey }

pub type Answer = yes | no | skip

pub data Ballot { answer: Answer, round: Int }

// Scores are counted from these, so there are no totals that could drift from the answers.
pub data BallotIndexes {
  suggestion: store.Index<Text>,
  answer: store.Index<(Text, Int)>,  // a suggestion's id, and the number of an Answer's case
  round: store.Index<Int>,
}

pub BallotIndexes is store.Indexes<DealtKey, Private<Ballot>> {
  fn add_keys(edit self, key: DealtKey, stored: Private<Ballot>) {
    @suggestion.add(key.1)
    @answer.add((key.1, Int(stored.read_for_index(@answer).answer)))
    @round.add(stored.read_for_index(@round).round)
  }
}
