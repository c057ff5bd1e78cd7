// Proves that a patron or a visitor learns nothing of how anyone else answered, beyond what's
// published. Nothing calls this code. Each function makes one call in two worlds, where other
// patrons may have said anything at all, and claims that the reply or the refusal is the same. The
// caller's own sealed answers may differ too, so whoever uses a slip learns nothing of those.
//
// The last two sections do the same for what librarians mustn't learn.
//
// Add a function here for each new export that takes a State and no Staff.
import calls { Edit, Seen }
import server/backend { Now, Staff, Tx, User }
import ./access
import ./account
import ./hiding
import ./results
import ./rows/ballot { Answer }
import ./rows/suggestion { Wording }
import ./similar
import ./standings
import ./state { State }
import ./suggestions { OwnSuggestion }
import ./voting

type Outcome<T, E> = replied(T) | refused(E)

fn outcome<T, E>(call: fn() -> T fails E) -> Outcome<T, E> {
  :replied(call() catch refusal { return :refused(refusal) })
}

pub fn results_hide_answers(one: State, other: State, user: User?, wanted: Int?) -> ProofOnly<Bool>
    fails nothing {
  proved require one.differs_only_in_answers(other)
  claim result

  first = (
    outcome(() => results.published_rounds(one)),
    outcome(() => results.of_round(user, one, wanted)),
  )
  second = (
    outcome(() => results.published_rounds(other)),
    outcome(() => results.of_round(user, other, wanted)),
  )
  proof_only(identical(first, second))
}

pub fn account_hides_answers(one: State, other: State, user: User, caller: User?) -> ProofOnly<Bool>
    fails nothing {
  proved require one.differs_only_in_answers(other)
  claim result

  first =
    (outcome(() => account.me(user, one)), outcome(() => account.me_if_signed_in(caller, one)))
  second =
    (outcome(() => account.me(user, other)), outcome(() => account.me_if_signed_in(caller, other)))
  proof_only(identical(first, second))
}

pub fn own_suggestions_hide_answers(
  one: State,
  other: State,
  user: User,
  now: Now,
) -> ProofOnly<Bool> fails nothing {
  proved require one.differs_only_in_answers(other)
  claim result

  first = outcome(() => suggestions.mine(user, one, now))
  second = outcome(() => suggestions.mine(user, other, now))
  proof state.same_times_answered(one, other)
  prove identical(access.own_suggestions(one, user), access.own_suggestions(other, user))
  proof_only(identical(first, second))
}

pub fn similar_hides_answers(
  one: State,
  other: State,
  user: User,
  now: Now,
  typed: Text,
) -> ProofOnly<Bool> fails nothing {
  proved require one.differs_only_in_answers(other)
  claim result

  first = outcome(() => similar.to_title(user, one, now, typed))
  second = outcome(() => similar.to_title(user, other, now, typed))
  prove identical(access.listable_suggestions(one, user), access.listable_suggestions(other, user))
  proof_only(identical(first, second))
}

pub fn hand_hides_answers(one: State, other: State, user: User, now: Now) -> ProofOnly<Bool>
    fails nothing {
  proved require one.differs_only_in_answers(other) and one.has_same_answers_from(other, user.id)
  claim result

  first = outcome(() => voting.hand(user, one, now))
  second = outcome(() => voting.hand(user, other, now))
  spec ids = one.suggestions_in(one.latest_round())
  prove identical(ids, other.suggestions_in(one.latest_round()))
  prove every id: Text {
    one.has_answered(user.id, id) == other.has_answered(user.id, id)
  }

  prove ids.count(id => one.has_answered(user.id, id))
    == ids.count(id => other.has_answered(user.id, id))
  prove ids.filter(id => one.has_answered(user.id, id))
    == ids.filter(id => other.has_answered(user.id, id))
  proof_only(identical(first, second))
}

// ## Changes
// These also claim that the worlds stay alike, so a change can't copy an answer to where a later
// query would show it.

pub data World { db: State, tx: Tx }

spec fn are_alike(one: World, other: World) -> Bool {
  one.db.differs_only_in_answers(other.db)
    and one.db.has_same_answers_from(other.db, one.tx.user_id)
    and identical(one.tx, other.tx)
}

pub fn dealing_hides_answers(edit one: World, edit other: World) -> ProofOnly<Bool> fails nothing {
  proved require are_alike(one, other)
  claim result

  spec number = one.db.latest_round()
  proof {
    if one.db.rounds.row(number) is some(round) {
      voting.chooses_alike(one.db, other.db, one.tx.user_id, number, round.hand_size)
    }
  }

  prove every id: Text {
    one.db.has_answered(one.tx.user_id, id) == other.db.has_answered(one.tx.user_id, id)
  }

  first = outcome(() => voting.deal(edit one.db, edit one.tx))
  second = outcome(() => voting.deal(edit other.db, edit other.tx))

  // Both worlds choose the same hand, and so save the same rows.
  prove identical(first, second)
  prove identical(one.db.suggestions, other.db.suggestions)
  prove one.db.dealt.size() == other.db.dealt.size()
  prove identical(one.db.dealt, other.db.dealt)
  proof_only(identical(first, second) and are_alike(one, other))
}

pub fn answering_hides_answers(
  edit one: World,
  edit other: World,
  id: Text,
  answer: Answer,
) -> ProofOnly<Bool> fails nothing {
  proved require are_alike(one, other)
  claim result

  first = outcome(() => voting.answer(edit one.db, edit one.tx, id, answer))
  second = outcome(() => voting.answer(edit other.db, edit other.tx, id, answer))
  proof_only(identical(first, second) and are_alike(one, other))
}

pub fn sending_hides_answers(
  edit one: World,
  edit other: World,
  wording: Wording,
) -> ProofOnly<Bool> fails nothing {
  proved require are_alike(one, other)
  claim result

  first = outcome(() => suggestions.send(edit one.db, edit one.tx, wording))
  second = outcome(() => suggestions.send(edit other.db, edit other.tx, wording))
  proof_only(identical(first, second) and are_alike(one, other))
}

pub fn rewording_hides_answers(
  edit one: World,
  edit other: World,
  id: Text,
  change: Edit<Wording>,
) -> ProofOnly<Bool> fails nothing {
  proved require are_alike(one, other)
  claim result

  first = outcome(() => suggestions.reword(edit one.db, edit one.tx, id, change))
  second = outcome(() => suggestions.reword(edit other.db, edit other.tx, id, change))
  proof_only(identical(first, second) and are_alike(one, other))
}

pub fn withdrawing_hides_answers(
  edit one: World,
  edit other: World,
  seen: Seen<OwnSuggestion>,
) -> ProofOnly<Bool> fails nothing {
  proved require are_alike(one, other)
  claim result

  first = outcome(() => suggestions.withdraw(edit one.db, edit one.tx, seen))
  second = outcome(() => suggestions.withdraw(edit other.db, edit other.tx, seen))
  proof_only(identical(first, second) and are_alike(one, other))
}

// ## While a round is open
// Librarians may count the answers and the skips, but can't tell a yes from a no.

pub fn open_standings_hide_yes_and_no(
  one: State,
  other: State,
  staff: Staff,
  now: Moment,
) -> ProofOnly<Bool> fails nothing {
  proved require one.differs_only_in_yes_or_no(other) and one.is_open(one.latest_round(), now)
  claim result

  first = outcome(() => standings.latest(staff, one))
  second = outcome(() => standings.latest(staff, other))
  proof state.counts_alike(one, other, one.latest_round())
  proof state.same_turnout(one, other, one.latest_round())
  proof_only(identical(first, second))
}

// Nor does the warning that comes before hiding a suggestion in that round.
pub fn warning_hides_yes_and_no(
  one: State,
  other: State,
  staff: Staff,
  id: Text,
  now: Moment,
) -> ProofOnly<Bool> fails nothing {
  proved require one.differs_only_in_yes_or_no(other)
  proved require one.round_of(id) is some(number) and one.is_open(number, now)
  claim result

  first = outcome(() => hiding.can_be_dealt(staff, one, id))
  second = outcome(() => hiding.can_be_dealt(staff, other, id))
  proof {
    if one.round_of(id) is some(number) { state.counts_alike(one, other, number) }
  }

  proof_only(identical(first, second))
}

// ## Suggestions with no rank
// They go on into the next round, so not even librarians may learn their scores. What's published
// is the same standings, by the rule in result_rules.stet.

pub fn standings_hide_unranked_scores(one: State, other: State, staff: Staff) -> ProofOnly<Bool>
    fails nothing {
  proved require one.differs_only_in_unranked_scores(other, one.latest_round())
  claim result

  first = outcome(() => standings.latest(staff, one).rows)
  second = outcome(() => standings.latest(staff, other).rows)
  proof state.counts_alike(one, other, one.latest_round())
  proof state.ranks_alike(one, other, one.latest_round())
  proof_only(identical(first, second))
}
