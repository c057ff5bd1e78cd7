// The librarian's decisions on suggestions.
import calls { Seen }
import server/backend { Staff, Tx }
import ./access
import ./account
import ./rows/suggestion { Reason, Status, Suggestion, Wording }
import ./state { State }

// All that a decision depends on. If the author has reworded it since, or another librarian has
// decided first, the decision is refused.
pub data Proposal { key id: Text, wording: Wording, status: Status }

pub data Entry { proposal: Proposal, author: Text, sent_at: Moment }

// `waiting` has the longest wait first, and `declined` the newest suggestion.
pub data Queue { waiting: List<Entry>, declined: List<Entry> }

const declined_shown = 50

fn Proposal.new(id: Str, saved: Suggestion) -> Proposal {
  Proposal { id, wording: saved.wording, status: saved.status }
}

fn Entry.new(db: State, id: Str, saved: Suggestion) -> Entry {
  Entry {
    proposal: Proposal(id, saved),
    author: account.name_of(db, saved.author_id),
    sent_at: saved.sent_at,
  }
}

export query queue(_: Staff, db: State) -> Queue {
  waiting = db.suggestions.all_by(it => it.waiting)
  declined = db.suggestions.all_by(it => it.declined).reversed().limit(declined_shown)
  Queue {
    waiting: waiting.map(row => Entry(db, row.key(), row.value())),
    declined: declined.map(row => Entry(db, row.key(), row.value())),
  }
}

export query waiting_count(_: Staff, db: State) -> Int {
  db.suggestions.all_by(it => it.waiting).count()
}

// A librarian who has changed their mind can approve one that was declined.
export mutation approve(_: Staff, edit db: State, edit tx: Tx, seen: Seen<Proposal>) {
  saved = undecided(db, tx, seen)
  number = db.latest_round()
  if not db.is_open(number, tx.now) {
    fail calls.invalid("No round is open, so this has to wait for the next one.")
  }

  db.suggestions.put(seen.value.id, Suggestion { ..saved, status: :approved(number) })
}

export mutation decline(
  _: Staff,
  edit db: State,
  edit tx: Tx,
  seen: Seen<Proposal>,
  reason: Reason,
) {
  saved = undecided(db, tx, seen)
  db.suggestions.put(seen.value.id, Suggestion { ..saved, status: :declined(reason) })
}

// For a duplicate, or one that shouldn't have been approved. It leaves every hand that it's in.
// Once voting has ended this is refused, so that a winner can't be dropped from the results.
export mutation take_out(_: Staff, edit db: State, edit tx: Tx, id: Text, reason: Reason) {
  saved = access.suggestion_to_review(db, tx.user_id, id)
  :approved(number) = saved.status else fail calls.invalid("That suggestion isn't in voting.")
  if not db.is_open(number, tx.now) {
    fail calls.invalid("Voting has ended, so that suggestion stays in the results.")
  }

  db.suggestions.put(id, Suggestion { ..saved, status: :taken_out(number, reason) })
}

fn undecided(db: State, tx: Tx, seen: Seen<Proposal>) -> Suggestion {
  saved = access.suggestion_to_review(db, tx.user_id, seen.value.id)
  if saved.was_approved() {
    fail calls.invalid("A librarian has already approved that suggestion.")
  }

  seen.check_unchanged(Proposal(seen.value.id, saved))
  saved
}
