// What the server saves. The rows' types are in rows/, and rules.stet says how they may change.
// Rows are held in memory, and each change is synced to a log on disk before the reply is sent.
part account_rules
part answers_given
part ballots
part library_card_rules
part result_rules
part round_rules
part rules
part suggestion_rules
part voting_rules

import server/backend { Staff, User }
import server/members
import server/private_rows { Private }
import server/saved_state
import server/store
import /share/card_numbers { CardNumber }
import ./ranking { Rank, Score, Standing, Tally }
import ./roles { Role }
import ./rows/ballot { Answer, Ballot, BallotIndexes }
import ./rows/dealt_suggestion { DealtIndexes, DealtKey, DealtSuggestion }
import ./rows/publication { Message, Publication, SavedReply }
import ./rows/round { Round, RoundIndexes, Stage, Turnout }
import ./rows/slip { Slip }
import ./rows/suggestion { Suggestion, SuggestionIndexes }

// A form shows the message that follows each `where`.
pub type UserName = Text
  where not it.is_blank() and it.char_count() <= 100, "Enter a name of up to 100 characters."

pub type State {
  // By user id. Only librarians are shown other people's.
  pub names: store.Table<Text, UserName> = store.Table(),

  // By id, which puts the oldest first.
  pub suggestions: store.Table<Text, Suggestion, store.InMemory, SuggestionIndexes> = store.Table(),

  // By number, counting from 1.
  pub rounds: store.Table<Int, Round, store.InMemory, RoundIndexes> = store.Table(),

  // Every suggestion that each patron has been dealt.
  pub dealt: store.Table<DealtKey, DealtSuggestion, store.InMemory, DealtIndexes> = store.Table(),

  // Their answers, which other modules reach only through ballots.stet.
  ballots: store.Table<DealtKey, Private<Ballot>, store.InMemory, BallotIndexes> = store.Table(),

  // The answers that were given before a slip set their patron's password. They count, but not even
  // that patron is shown them.
  sealed: store.Table<DealtKey, ()> = store.Table(),

  // By the round's number.
  pub publications: store.Table<Int, Publication> = store.Table(),

  // By the suggestion's id.
  pub replies: store.Table<Text, SavedReply> = store.Table(),

  // The ids of the suggestions whose words a librarian has hidden in the results.
  pub hidden: store.Table<Text, ()> = store.Table(),

  // The number of the library card that each account has now, by user id.
  pub library_cards: store.Table<Text, CardNumber> = store.Table(),

  // A user id for each number that has ever been on an account, including those that were replaced.
  pub library_card_owners: store.Table<Text, Text> = store.Table(),

  // The newest slip for each card's number, until it's used.
  pub slips: store.Table<Text, Slip> = store.Table(),

  // The ids of those who joined by a slip.
  pub without_email: store.Table<Text, ()> = store.Table(),
}

// These two keep the names that they were first saved under.
pub State is store.Tables { dealt as "cards", library_card_owners as "card_owners" }

pub const database = saved_state.Database<State>.new()

// Users are named by an email address that they've shown is theirs, or by a stand-in for one (see
// slips.stet). Their session is in a cookie.
pub const store_options: saved_state.Options = saved_state.Options {
  members: members.Options {
    token_transport: :cookie,
    names: :confirmed_emails,
    // People walk away from public computers. Once this has passed, their screen signs itself out.
    idle_timeout: 15m,
    // So that an admin who leaves can be removed by another.
    top_role: Role.admin.rank(),
  },
}

// The latest round's number, or 0 before the first.
pub fn State.latest_round(self) -> Int { @rounds.size() }

// The rules and the routes both rely on the functions below, so each claims what it means.

pub fn State.may_start_round(self) -> Bool {
  claim result == (@rounds.size() == 0 or @publications.row(@rounds.size()) is not none)

  @latest_round() == 0 or @publications.has(@latest_round())
}

// Answers stop at the closing time, even if the job that saves the ending is late.
pub fn State.is_open(self, number: Int, now: Moment) -> Bool {
  claim if @rounds.row(number) is none or @publications.row(number) is not none { not result }
  claim if @rounds.row(number) is some(round) and @publications.row(number) is none {
    result == (not round.has_ended and now < round.schedule.closes_at)
  }

  @rounds.get(number) is some(round)
    and not round.has_ended
    and now < round.schedule.closes_at
    and not @publications.has(number)
}

// Whether the round's ending is saved. Until it is, a clock that's set back could reopen it.
pub fn State.is_over(self, number: Int) -> Bool {
  claim if result {
    every clock: Moment { not @is_open(number, clock) }
  }

  @rounds.get(number)?.has_ended == true or @publications.has(number)
}

pub fn State.stage(self, number: Int, now: Moment) -> Stage {
  if @is_open(number, now) {
    :open
  } else if @publications.has(number) {
    :published
  } else {
    :ended
  }
}

// The round that a suggestion is in, if it's approved.
pub fn State.round_of(self, suggestion_id: Str) -> Int? {
  claim every number: Int {
    (result == number) == (@suggestions.row(suggestion_id)?.status == some(:approved(number)))
  }

  saved = try @suggestions.get(suggestion_id)
  if saved.status is :approved(number) { number } else { none }
}

// Their ids, oldest first.
pub fn State.suggestions_in(self, number: Int) -> List<Text> {
  claim every id: Text { result.has(id) == (@round_of(id) == number) }

  @suggestions.all_with_key(it => it.round, number).keys()
}

pub fn State.approved_suggestion(self, id: Str) -> Suggestion {
  @suggestions.get(id) else panic("an approved suggestion is never deleted")
}

pub fn State.published_rank(self, number: Int, id: Str) -> Rank? {
  spec lines = @publications.row(number)?.standings else []
  claim (any line in lines { line.id == id and line.rank == result })
    or (result is none and every line in lines { line.id != id })

  published = try @publications.get(number)
  (try published.standings.first_where(standing => standing.id == id)).rank
}

pub fn State.has_published_rank(self, id: Str) -> Bool {
  claim if result {
    @round_of(id) is some(number)
      and @publications.row(number) is some(published)
      and any line in published.standings { line.id == id and line.rank is not none }
  }

  @round_of(id) is some(number) and @published_rank(number, id) is not none
}

// Whether any round's published results list it, whatever has become of it since.
pub fn State.is_in_results(self, id: Str) -> Bool {
  claim result == (any number: Int {
    @publications.row(number) is some(published)
      and any line in published.standings { line.id == id }
  })

  @publications.all().values().any(published => published.standings.any(line => line.id == id))
}

// The account that has this card now. A number that was replaced has none.
pub fn State.holder_of(self, number: Str) -> Text? {
  claim every id: Text {
    (result == id) == (@library_card_owners.row(number) == id and @library_cards.row(id) == number)
  }

  id = try @library_card_owners.get(number)
  if @library_cards.get(id) == number { id } else { none }
}

pub spec fn State.differs_only_in_hiding(self, other: State) -> Bool {
  identical(other, State { ..self, hidden: other.hidden })
}
