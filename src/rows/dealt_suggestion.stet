// What's saved when a patron is dealt a suggestion.
import server/store

// A patron's id and a suggestion's. Ballots are keyed by it too, so there's no room to deal or
// answer a suggestion twice.
pub type DealtKey = (Text, Text)

// `hand` counts the patron's hands from 1, and `position` is the suggestion's place in that one.
pub data DealtSuggestion { hand: Int, position: Int }

pub data DealtIndexes { suggestion: store.Index<Text> }

pub DealtIndexes is store.Indexes<DealtKey, DealtSuggestion> {
  fn add_keys(edit self, key: DealtKey, _row: DealtSuggestion) { @suggestion.add(key.1) }
}
