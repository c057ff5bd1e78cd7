// Who may see and do what. Queries and mutations get their rows from these functions, and don't
// test the user themselves.
import calls
import server/backend { User }
import ./roles
import ./saved/suggestion { Suggestion }
import ./state { State }

// Librarians see the scores, so they take no part.
pub fn check_is_patron(rank: Int) {
  if roles.is_librarian(rank) {
    fail calls.forbidden("Librarians can see the scores, so only patrons suggest and vote.")
  }
}

// With their ids, newest first.
pub fn own_suggestions(db: State, user: User) -> List<(Text, Suggestion)> {
  db.suggestions.all_with_key(it => it.author, user.id).reversed().to_list()
}
