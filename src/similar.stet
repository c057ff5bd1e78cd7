// The suggestions that are like one that a patron is typing.
import server/backend { Now, User }
import ./access
import ./roles
import ./rows/suggestion { Suggestion }
import ./state { State }
import ./suggestions { Progress }
import ./title_words

const most_listed = 3

pub data SimilarLine { title: Text, progress: Progress }

data Candidate { id: Text, saved: Suggestion, matches: Int }

export query to_title(user: User, db: State, now: Now, typed: Text) -> List<SimilarLine> {
  claim succeeds == not roles.is_librarian(user.role)
  claim if succeeds {
    result.size <= 3 and every line in result {
      any id: Text {
        is_open_to(db, user.id, id) and is_line_of(db, id, line, now)
      }
    }
  }

  access.check_is_patron(user.role)
  found = closest(access.listable_suggestions(db, user), typed)
  prove every it in found {
    db.suggestions.row(it.id) == it.saved and is_open_to(db, user.id, it.id)
  }

  found.map(it => line_for(db, it.id, it.saved, now))
}

fn line_for(db: State, id: Str, saved: Suggestion, now: Moment) -> SimilarLine {
  claim if db.suggestions.row(id) == saved and saved.status is not :taken_out(_, _) {
    is_line_of(db, id, result, now)
  }

  SimilarLine { title: saved.wording.title, progress: suggestions.progress_of(db, id, saved, now) }
}

// Those that match the most typed words come first, and then the most recently sent. Two that were
// sent at the same moment keep the given order.
fn closest(listable: [(Text, Suggestion)], typed: Str) -> List<Candidate> {
  claim result.size <= most_listed
  claim every it in result { listable.has((it.id, it.saved)) }

  typed_stems = title_words.stems(typed)
  candidates = listable.map(((id, saved)) => {
    Candidate { id, saved, matches: title_words.matches(typed_stems, saved.wording.title) }
  })

  var found = candidates.filter(it => it.matches > 0)
  found.sort_by(it => (-it.matches, -it.saved.sent_at.ms()))
  found.truncate(most_listed)
  found
}

// It wasn't taken out. If it's someone else's, a librarian has approved it, and it isn't hidden.
spec fn is_open_to(db: State, patron_id: Str, id: Str) -> Bool {
  saved = db.suggestions.row(id) else return false
  saved.status is not :taken_out(_, _)
    and (saved.author_id == patron_id or (saved.was_approved() and db.hidden.row(id) is none))
}

// The line has that suggestion's title, and no figure but a place and a share that are published.
spec fn is_line_of(db: State, id: Str, line: SimilarLine, now: Moment) -> Bool {
  db.suggestions.row(id)?.wording.title == line.title
    and line.progress is not :taken_out
    and (line.progress is :in_voting)
      == (db.round_of(id) is some(number) and db.is_open(number, now))
    and if line.progress is :ranked(round, place, percent) {
      db.publications.row(round) is some(published) and any standing in published.standings {
        standing.id == id
          and standing.rank is some(rank)
          and rank.place == place
          and rank.score.is_near(percent)
      }
    }
}
