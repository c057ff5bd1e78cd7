// A patron's suggestion, as it's saved.
import server/store
import /share/topics { Topic }

// A form shows the message that follows each `where`.
pub type Title = Text
  where not it.is_blank() and it.char_count() <= 80, "Say what you'd like, in up to 80 characters."

pub type Details = Text where it.char_count() <= 400, "Keep the details to 400 characters."

// All that its author writes, and all that a voter reads.
pub data Wording { title: Title, details: Details = "", topic: Topic = :other }

pub type Reason = Text
  where not it.is_blank() and it.char_count() <= 400, "Give a reason, in up to 400 characters."

pub type Status =
  | waiting
  | declined(reason: Reason)
  | approved(round: Int)
  | taken_out(round: Int, reason: Reason)

// `sent_at` is when its author last sent it for review.
pub data Suggestion {
  author_id: Text,
  wording: Wording,
  sent_at: Moment,
  status: Status = :waiting,
}

// From then on patrons may have answered it, so its words are fixed.
pub fn Suggestion.was_approved(self) -> Bool {
  claim result == (@status is not :waiting and @status is not :declined(_))

  @status is :approved(_) | :taken_out(_, _)
}

pub data SuggestionIndexes {
  author: store.Index<Text>,
  waiting: store.Index<Moment>,
  declined: store.Index<Moment>,
  round: store.Index<Int>,
  taken_out: store.Index<Int>,
}

pub SuggestionIndexes is store.Indexes<Text, Suggestion> {
  fn add_keys(edit self, _id: Text, suggestion: Suggestion) {
    @author.add(suggestion.author_id)
    match suggestion.status {
      :waiting => @waiting.add(suggestion.sent_at)
      :declined(_) => @declined.add(suggestion.sent_at)
      :approved(round) => @round.add(round)
      :taken_out(round, _) => @taken_out.add(round)
    }
  }
}
