// The library's replies to published suggestions. Unlike the results, these can be kept up to date.
import calls { Edit }
import server/backend { Staff }
import /share/plans { Plan }
import ./rows/publication { Message, SavedReply }
import ./state { State }

pub data Reply { plan: Plan = :undecided, note: Message = "" }

pub fn reply_to(db: State, suggestion_id: Str) -> Reply {
  saved = db.replies.get(suggestion_id) else return Reply {}
  Reply { plan: saved.plan, note: saved.note }
}

export mutation write(_: Staff, edit db: State, id: Text, change: Edit<Reply>) -> Reply {
  if not db.has_published_rank(id) {
    fail calls.invalid("A suggestion can be replied to once its rank has been published.")
  }

  reply = change.over(reply_to(db, id))
  db.replies.put(id, SavedReply { plan: reply.plan, note: reply.note })
  reply
}
