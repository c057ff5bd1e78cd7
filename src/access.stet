// Who may see and do what. An export that's only for librarians takes a `Staff`. Every other test
// of who the user is goes here, apart from reading answers, which is in ballots.stet.
import calls { CallError }
import server/backend { User }
import server/members { Member, Members }
import ./roles
import ./rows/suggestion { Suggestion }
import ./state { State }

// Librarians run the vote, so they take no part.
pub fn check_is_patron(rank: Int) {
  if roles.is_librarian(rank) {
    fail calls.forbidden("Librarians run the vote, so only patrons suggest and vote.")
  }
}

pub fn needs_library_card(db: State, patron_id: Str, number: Int) -> Bool {
  claim result
    == (db.rounds.row(number)?.voters == :card_holders and db.library_cards.row(patron_id) is none)

  db.rounds.get(number)?.voters == :card_holders and not db.library_cards.has(patron_id)
}

pub fn check_may_vote_in(db: State, patron_id: Str, number: Int) {
  if needs_library_card(db, patron_id, number) {
    fail calls.forbidden("This round is for library card holders. Take your card to the desk.")
  }
}

// An invitation can be withdrawn, which would leave the card with an account that's gone.
pub fn check_may_be_given_library_card(account: Member?) {
  member = account else fail calls.not_found("There's no such account.")
  if member.invited or roles.is_librarian(member.role) {
    fail calls.forbidden("A card goes only on a patron who has joined.")
  }
}

// The account that a slip for this card would open, or none if it would make a new one.
pub fn account_for_slip(db: State, accounts: Members, number: Str) -> Text? {
  if not db.library_card_owners.has(number) { return none }
  id = db.holder_of(number) else fail no_slip("That card has been replaced.")
  if not db.without_email.has(id) {
    fail no_slip("That card's account has an email, so they can reset their password by mail.")
  }

  if accounts.get(id)?.disabled != false { fail no_slip("That card's account is disabled.") }
  id
}

fn no_slip(reason: Str) -> CallError { calls.invalid(reason, field: "number") }

// With their ids, newest first.
pub fn own_suggestions(db: State, user: User) -> List<(Text, Suggestion)> {
  db.suggestions.all_with_key(it => it.author, user.id).reversed().to_list()
}

// Those that "Already suggested?" may list for this patron, with their ids, newest first. A hidden
// one's title, beside its rank, would give back its line in the results.
pub fn listable_suggestions(db: State, user: User) -> List<(Text, Suggestion)> {
  db.suggestions.all().reversed().to_list().filter(((id, saved)) => match saved.status {
    :waiting | :declined(_) => saved.author_id == user.id
    :approved(_) => saved.author_id == user.id or not db.hidden.has(id)
    :taken_out(_, _) => false
  })
}

// For its author to reword or withdraw. Anyone else is told nothing about it.
pub fn suggestion_to_change(db: State, author_id: Str, id: Str) -> Suggestion {
  saved = db.suggestions.get(id) else fail calls.not_found("That suggestion has been deleted.")
  if saved.author_id != author_id { fail calls.not_found("That suggestion has been deleted.") }
  if saved.was_approved() {
    fail calls.forbidden("That suggestion has been put to the vote, so it can't be changed.")
  }

  saved
}

// A patron who becomes a librarian may still have a suggestion waiting.
pub fn suggestion_to_review(db: State, librarian_id: Str, id: Str) -> Suggestion {
  saved =
    db.suggestions.get(id) else fail calls.not_found("Its author has withdrawn that suggestion.")
  if saved.author_id == librarian_id {
    fail calls.forbidden("That's your own suggestion, so another librarian has to review it.")
  }

  saved
}

// Returns the round that the patron's answer would count in, if they may give one.
pub fn round_to_answer_in(db: State, patron_id: Str, id: Str, now: Moment) -> Int {
  // This comes first, so that guessing at ids tells a patron nothing.
  if not db.dealt.has((patron_id, id)) {
    fail calls.not_found("That suggestion wasn't dealt to you.")
  }

  if db.has_answered(patron_id, id) {
    fail calls.invalid("You've already answered that one, and your first answer stands.")
  }

  number = db.round_of(id) else fail calls.invalid("A librarian has taken that one out of voting.")
  if not db.is_open(number, now) {
    fail calls.invalid("Voting has ended for this round, so that answer wasn't counted.")
  }

  check_may_vote_in(db, patron_id, number)
  number
}

// Whether the results give this reader a suggestion's words and the library's reply. A visitor is
// none.
pub fn may_read_in_results(db: State, reader: User?, id: Str) -> Bool {
  not db.hidden.has(id) or (reader is some(user) and roles.is_librarian(user.role))
}
