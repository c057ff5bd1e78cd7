// The suggestions that are like one that a patron is typing.
import server/backend { Now, User }
import ./access
import ./rows/suggestion { Suggestion }
import ./state { State }
import ./suggestions
import ./title_words

const most_listed = 3

// What its author is told, with no librarian's reason and no count of answers.
pub type BriefProgress =
  | waiting
  | declined
  | in_voting
  | awaiting_results
  | ranked(round: Int, place: Int, percent: Int)
  | not_ranked

pub data SimilarLine { title: Text, progress: BriefProgress }

data Candidate { id: Text, saved: Suggestion, matches: Int }

// Those that match the most typed words come first, and then the most recently sent.
export query to_title(user: User, db: State, now: Now, typed: Text) -> List<SimilarLine> {
  access.check_is_patron(user.role)
  typed_stems = title_words.stems(typed)

  // This starts with the newest, which settles the order of two that were sent at the same moment.
  var found = db.suggestions.all().reversed().to_list().filter_map(((id, saved)) => {
    if not access.may_list_as_similar(db, user.id, id, saved) { return none }
    matches = title_words.matches(typed_stems, saved.wording.title)
    if matches > 0 { Candidate { id, saved, matches } } else { none }
  })

  found.sort_by(it => (-it.matches, -it.saved.sent_at.ms()))
  found.truncate(most_listed)
  found.map(it => SimilarLine {
    title: it.saved.wording.title,
    progress: brief_progress(db, it.id, it.saved, now),
  })
}

fn brief_progress(db: State, id: Str, saved: Suggestion, now: Moment) -> BriefProgress {
  match suggestions.describe(db, id, saved, now).progress {
    :waiting => :waiting
    :declined(_) => :declined
    :in_voting(_) => :in_voting
    :taken_out(_) => panic("one that was taken out is never listed")
    :awaiting_results => :awaiting_results
    :ranked(round, place, percent) => :ranked(round, place, percent)
    :not_ranked => :not_ranked
  }
}
