// What the server saves. The rows' types are in saved/, and rules.stet says how they may change.
// Rows are held in memory, and each change is synced to a log on disk before the reply is sent.
part rules

import server/members
import server/saved_state
import server/store
import ./roles { Role }
import ./saved/suggestion { Suggestion, SuggestionIndexes }

// A form shows the message that follows each `where`.
pub type UserName = Text
  where not it.is_blank() and it.char_count() <= 100, "Enter a name of up to 100 characters."

pub type State {
  // By user id. Show these to others, and not email addresses.
  pub names: store.Table<Text, UserName> = store.Table(),

  // By id, which puts the oldest first.
  pub suggestions: store.Table<Text, Suggestion, store.InMemory, SuggestionIndexes> = store.Table(),
}

pub State is store.Tables

pub const database = saved_state.Database<State>.new()

// Users sign in with an email address that they've shown is theirs. Their session is in a cookie.
pub const store_options: saved_state.Options = saved_state.Options {
  members: members.Options {
    token_transport: :cookie,
    names: :confirmed_emails,
    // People walk away from public computers. Once this has passed, their screen hides itself.
    idle_timeout: 15m,
    // So that an admin who leaves can be removed by another.
    top_role: Role.admin.rank(),
  },
}
