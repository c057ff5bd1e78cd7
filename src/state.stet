// What the server saves. The rows' types are in saved/, and rules.stet says how they may change.
// Rows are held in memory, and each change is synced to a log on disk before the reply is sent.
part rules

import server/members
import server/saved_state
import server/store
import ./roles { Role }
import ./saved/round { Round, Stage }
import ./saved/suggestion { Suggestion, SuggestionIndexes }

// A form shows the message that follows each `where`.
pub type UserName = Text
  where not it.is_blank() and it.char_count() <= 100, "Enter a name of up to 100 characters."

pub type State {
  // By user id. Show these to others, and not email addresses.
  pub names: store.Table<Text, UserName> = store.Table(),

  // By id, which puts the oldest first.
  pub suggestions: store.Table<Text, Suggestion, store.InMemory, SuggestionIndexes> = store.Table(),

  // By number, counting from 1.
  pub rounds: store.Table<Int, Round> = store.Table(),
}

pub State is store.Tables

pub const database = saved_state.Database<State>.new()

// Users sign in with an email address that they've shown is theirs. Their session is in a cookie.
pub const store_options: saved_state.Options = saved_state.Options {
  members: members.Options {
    token_transport: :cookie,
    names: :confirmed_emails,
    // People walk away from public computers. Once this has passed, their screen hides itself.
    idle_timeout: 15m,
    // So that an admin who leaves can be removed by another.
    top_role: Role.admin.rank(),
  },
}

// The latest round's number, or 0 before the first.
pub fn State.latest_round(self) -> Int { @rounds.size() }

pub fn State.may_start_round(self) -> Bool { @latest_round() == 0 }

// A round ends by the clock, so no job has to run for answers to stop.
pub fn State.is_open(self, number: Int, now: Moment) -> Bool {
  @rounds.get(number) is some(round) and now < round.schedule.closes_at
}

pub fn State.stage(self, number: Int, now: Moment) -> Stage {
  if @is_open(number, now) { :open } else { :ended }
}
