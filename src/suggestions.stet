// A patron's own suggestions: making one, rewording it, withdrawing it, and following it.
import calls { Edit, Seen }
import server/backend { Now, Tx, User }
import ./access
import ./rows/suggestion { Suggestion, Wording }
import ./state { State }

// So that one person can't bury the librarian's queue.
const most_waiting = 5

// Where a suggestion stands. Other patrons read this under "Already suggested?", so it has no room
// for a reason, a count of answers or a score that isn't published.
pub type Progress =
  | waiting
  | declined
  | in_voting
  | taken_out
  | awaiting_results
  | ranked(round: Int, place: Int, percent: Int)
  | not_ranked

// What only its author is told goes here.
pub data OwnSuggestion {
  key id: Text,
  wording: Wording,
  progress: Progress,
  reason: Text? = none,     // why it was declined or taken out
  answers: Int? = none,     // how many patrons have answered it, while it's being voted on
  is_hidden: Bool = false,  // whether a librarian has hidden its words in the results
}

export query mine(user: User, db: State, now: Now) -> List<OwnSuggestion> {
  claim if succeeds {
    every own in result {
      db.suggestions.row(own.id) is some(saved)
        and saved.author_id == user.id
        and saved.wording == own.wording
    }
  }

  access.own_suggestions(db, user).map(((id, saved)) => describe(db, id, saved, now))
}

fn describe(db: State, id: Str, saved: Suggestion, now: Moment) -> OwnSuggestion {
  progress = progress_of(db, id, saved, now)
  OwnSuggestion {
    id,
    wording: saved.wording,
    progress,
    reason: if saved.status is :declined(reason) | :taken_out(_, reason) { reason } else { none },
    answers: if progress is :in_voting { db.answer_count(id) } else { none },
    is_hidden: db.hidden.has(id),
  }
}

pub fn progress_of(db: State, id: Str, saved: Suggestion, now: Moment) -> Progress {
  match saved.status {
    :waiting => :waiting
    :declined(_) => :declined
    :approved(number) => progress_in_round(db, id, number, now)
    :taken_out(_, _) => :taken_out
  }
}

fn progress_in_round(db: State, id: Str, number: Int, now: Moment) -> Progress {
  match db.stage(number, now) {
    :open => :in_voting
    :ended => :awaiting_results
    :published => {
      rank = db.published_rank(number, id) else return :not_ranked
      :ranked(number, rank.place, rank.score.percent())
    }
  }
}

// Returns the new suggestion's id.
export mutation send(edit db: State, edit tx: Tx, wording: Wording) -> Text {
  access.check_is_patron(tx.role)
  check_has_room(db, tx.user_id)
  id = tx.new_id()
  db.suggestions.insert(id, Suggestion { author_id: tx.user_id, wording, sent_at: tx.now })
  id
}

// A suggestion that was declined goes to the back of the queue. One that's waiting keeps its place.
export mutation reword(edit db: State, edit tx: Tx, id: Text, change: Edit<Wording>) -> Wording {
  access.check_is_patron(tx.role)
  var saved = access.suggestion_to_change(db, tx.user_id, id)
  wording = change.over(saved.wording)
  if saved.status is :declined(_) {
    if wording == saved.wording {
      fail calls.invalid("Change something before you send it again.")
    }

    check_has_room(db, tx.user_id)
    saved.sent_at = tx.now
  }

  db.suggestions.put(id, Suggestion { ..saved, wording, status: :waiting })
  wording
}

export mutation withdraw(edit db: State, edit tx: Tx, seen: Seen<OwnSuggestion>) {
  id = seen.value.id
  saved = access.suggestion_to_change(db, tx.user_id, id)
  seen.check_unchanged(describe(db, id, saved, tx.now))
  db.suggestions.remove(id)
}

fn check_has_room(db: State, author_id: Str) {
  own = db.suggestions.all_with_key(it => it.author, author_id).values()
  if own.count(saved => saved.status is :waiting) >= most_waiting {
    fail calls.invalid(
      "You already have {most_waiting} suggestions waiting. You can send more once a librarian has read them."
    )
  }
}
