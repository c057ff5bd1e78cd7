// Taking a suggestion's words out of the published results, and putting them back.
import calls
import server/backend { Staff }
import ./state { State }

// This goes by the suggestion and not the round, so it covers results that are published later.
export mutation set_hidden(_: Staff, edit db: State, id: Text, is_hidden: Bool) {
  claim succeeds == (old db).is_in_results(id)
  claim if succeeds { (db.hidden.row(id) is not none) == is_hidden }
  claim every other: Text {
    other == id or db.hidden.row(other) == (old db).hidden.row(other)
  }

  // No answer, hand, round or result changes.
  claim db.differs_only_in_hiding(old db)

  if not db.is_in_results(id) {
    fail calls.invalid("Only a suggestion that's in published results can be hidden or shown.")
  }

  if is_hidden { db.hidden.put(id, ()) } else { db.hidden.remove(id) }
}

// Whether it's in an open round, or will be carried into the next. Hiding stops neither, so the
// page asks this before it has the librarian confirm.
export query can_be_dealt(staff: Staff, db: State, id: Text) -> Bool {
  number = db.round_of(id) else return false

  // No line has a rank until its round is over, and one that has none then is carried over.
  db.standings(staff, number).any(line => line.id == id and line.rank is none)
}
