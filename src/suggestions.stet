// A patron's own suggestions.
import server/backend { Tx, User }
import ./access
import ./saved/suggestion { Suggestion, Wording }
import ./state { State }

pub data OwnSuggestion { key id: Text, wording: Wording, sent_at: Moment }

export query mine(user: User, db: State) -> List<OwnSuggestion> {
  access.own_suggestions(db, user)
    .map(((id, saved)) => OwnSuggestion { id, wording: saved.wording, sent_at: saved.sent_at })
}

// Returns the new suggestion's id.
export mutation send(edit db: State, edit tx: Tx, wording: Wording) -> Text {
  access.check_is_patron(tx.role)
  id = tx.new_id()
  db.suggestions.insert(id, Suggestion { author_id: tx.user_id, wording, sent_at: tx.now })
  id
}
