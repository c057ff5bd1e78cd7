// Dealing a patron their hand, and taking their answers.
import calls
import json { Json }
import server/backend { Now, Tx, User }
import server/store
import ./access
import ./dealing { Candidate }
import ./roles
import ./rounds { RoundInfo }
import ./rows/ballot { Answer, Ballot }
import ./rows/dealt_suggestion { DealtIndexes, DealtKey, DealtSuggestion }
import ./rows/suggestion { Wording }
import ./state { State }

// It has no author and no count, so that nothing sways the answer. `answer` is also none if it's
// sealed, so ask `is_answered`.
pub data SuggestionInHand { key id: Text, wording: Wording, is_answered: Bool, answer: Answer? }

// `suggestions` is the latest hand, answered or not. `answered` and `unseen` count all of the
// round's suggestions that this patron has answered, and has yet to be dealt.
pub data Hand {
  round: RoundInfo?,
  suggestions: List<SuggestionInHand> = [],
  answered: Int = 0,
  unseen: Int = 0,
  needs_library_card: Bool = false,
}

// The reply keeps the field's earlier name, so that a page from an earlier release can read it.
pub Hand is Json { suggestions as "cards" }

export query hand(user: User, db: State, now: Now) -> Hand {
  claim if succeeds {
    every shown in result.suggestions {
      db.dealt.row((user.id, shown.id)) is not none
        and db.round_of(shown.id) == db.latest_round()
        and db.suggestions.row(shown.id)?.wording == shown.wording
    }
  }

  claim if succeeds {
    every shown in result.suggestions {
      shown.answer is none or not db.is_sealed(user.id, shown.id)
    }
  }

  claim if succeeds and access.needs_library_card(db, user.id, db.latest_round()) {
    result.suggestions.is_empty()
  }

  access.check_is_patron(user.role)
  (number, round) = (db.latest_round(), rounds.latest_info(db, now))
  if not db.is_open(number, now) { return Hand { round } }
  if access.needs_library_card(db, user.id, number) {
    return Hand { round, needs_library_card: true }
  }

  suggestions = latest_hand(db, user.id, number).map(id => SuggestionInHand {
    id,
    wording: db.approved_suggestion(id).wording,
    is_answered: db.has_answered(user.id, id),
    answer: db.own_answer(user, id),
  })

  Hand {
    round,
    suggestions,
    answered: db.suggestions_in(number).count(id => db.has_answered(user.id, id)),
    unseen: unseen(db, user.id, number).size,
  }
}

// This does nothing while the patron has some to answer, so a reload or a second tab can't be used
// to fish for a friend's suggestion.
export mutation deal(edit db: State, edit tx: Tx) {
  spec latest = (old db).latest_round()
  claim succeeds
    == (not roles.is_librarian(tx.role)
      and (old db).is_open(latest, tx.now)
      and not access.needs_library_card(old db, tx.user_id, latest))
  claim if succeeds {
    db.dealt.size() == (old db).dealt.size() + suggestions_due(old db, tx.user_id, latest)
  }

  access.check_is_patron(tx.role)
  number = db.latest_round()
  round = db.rounds.get(number) else fail calls.invalid("Voting hasn't started yet.")
  if not db.is_open(number, tx.now) { fail calls.invalid("Voting has ended for this round.") }
  access.check_may_vote_in(db, tx.user_id, number)
  if db.suggestions_in(number).any(id => is_held(db, tx.user_id, id)) { return }

  next_hand = hands_dealt(db, tx.user_id) + 1
  ids = choose_hand(db, tx.user_id, number, round.hand_size)
  hand_over(edit db.dealt, tx.user_id, next_hand, ids)
}

fn hand_over(
  edit dealt: store.Table<DealtKey, DealtSuggestion, store.InMemory, DealtIndexes>,
  patron_id: Str,
  hand: Int,
  ids: [Text],
) {
  for position, id in ids {
    invariant dealt.size() == (old dealt).size() + position
    invariant every done in ids[..position] { dealt.has((patron_id, done)) }
    invariant every key: DealtKey {
      if dealt.row(key) != (old dealt).row(key) {
        key.0 == patron_id and ids.has(key.1) and (old dealt).row(key) is none
      }
    }

    dealt.insert((patron_id, id), DealtSuggestion { hand, position })
  }
}

// A whole hand, unless the patron has some from this round to answer, or fewer are left for them.
spec fn suggestions_due(db: State, patron_id: Str, number: Int) -> Int {
  round = db.rounds.row(number) else return 0
  holds_one = any id in db.suggestions_in(number) {
    db.dealt.row((patron_id, id)) is not none and db.answer_given(patron_id, id) is none
  }

  if holds_one { 0 } else { min(round.hand_size, db.count_left_for(patron_id, number)) }
}

fn choose_hand(db: State, patron_id: Str, number: Int, hand_size: Size) -> List<Text> {
  claim result.size == min(hand_size, db.count_left_for(patron_id, number))
  claim every id in result { db.round_of(id) == number and is_unseen(db, patron_id, id) }
  claim every other in db.suggestions_in(number) {
    if is_unseen(db, patron_id, other) and not result.has(other) {
      every id in result { db.answer_count(id) <= db.answer_count(other) }
    }
  }

  candidates = unseen(db, patron_id, number).map(id => candidate(db, id))
  chosen = dealing.least_answered(candidates, hand_size)
  ids = chosen.map(dealt => dealt.id)

  // The hand is drawn from just the suggestions that the rule about its size counts.
  prove unseen(db, patron_id, number).size == db.count_left_for(patron_id, number)

  // These steps carry what `least_answered` claims about candidates over to their ids.
  prove every dealt in chosen {
    dealt.answers == db.answer_count(dealt.id) and ids.has(dealt.id)
  }

  prove every other in unseen(db, patron_id, number) { candidates.has(candidate(db, other)) }
  prove every other in unseen(db, patron_id, number) {
    ids.has(other) or every dealt in chosen { dealt.answers <= db.answer_count(other) }
  }

  ids
}

export mutation answer(edit db: State, edit tx: Tx, id: Text, answer: Answer) {
  claim succeeds == may_answer(old db, old tx, id)
  claim if succeeds { db.answer_given(tx.user_id, id) == answer }
  claim every other: Text {
    other == id or db.answer_given(tx.user_id, other) == (old db).answer_given(tx.user_id, other)
  }

  access.check_is_patron(tx.role)
  round = access.round_to_answer_in(db, tx.user_id, id, tx.now)
  db.cast(tx, id, Ballot { answer, round })
}

spec fn may_answer(db: State, tx: Tx, id: Str) -> Bool {
  not roles.is_librarian(tx.role)
    and db.dealt.row((tx.user_id, id)) is not none
    and db.answer_given(tx.user_id, id) is none
    and db.round_of(id) is some(number)
    and db.is_open(number, tx.now)
    and not access.needs_library_card(db, tx.user_id, number)
}

// Oldest first.
fn unseen(db: State, patron_id: Str, number: Int) -> List<Text> {
  db.suggestions_in(number).filter(id => is_unseen(db, patron_id, id))
}

// Whether the patron neither wrote this suggestion nor has ever been dealt it.
fn is_unseen(db: State, patron_id: Str, id: Str) -> Bool {
  db.suggestions.get(id)?.author_id != patron_id and not db.dealt.has((patron_id, id))
}

fn is_held(db: State, patron_id: Str, id: Str) -> Bool {
  db.dealt.has((patron_id, id)) and not db.has_answered(patron_id, id)
}

fn candidate(db: State, id: Str) -> Candidate {
  answers = db.answer_count(id)
  Candidate { id, answers, unanswered: db.dealt.count_by(it => it.suggestion, id) - answers }
}

fn hands_dealt(db: State, patron_id: Str) -> Int {
  db.dealt.all().under(patron_id).map(row => row.value().hand).max() else 0
}

// The ids in the patron's latest hand, as they were dealt, without any that aren't in this round.
fn latest_hand(db: State, patron_id: Str, number: Int) -> List<Text> {
  claim every id in result {
    db.dealt.row((patron_id, id)) is not none and db.round_of(id) == number
  }

  latest = hands_dealt(db, patron_id)
  dealt = db.dealt.all().under(patron_id).to_list()
  prove every (key, _) in dealt { key.0 == patron_id and db.dealt.row(key) is not none }
  dealt
    .filter(((key, row)) => row.hand == latest and db.round_of(key.1) == number)
    .sorted_by(((_, row)) => row.position)
    .map(((key, _)) => key.1)
}

// For secrecy.stet: what is dealt doesn't depend on what anyone answered.
pub proof fn chooses_alike(one: State, other: State, patron_id: Str, number: Int, hand_size: Size) {
  require one.differs_only_in_answers(other)
  claim if choose_hand(one, patron_id, number, hand_size) returns first
      and choose_hand(other, patron_id, number, hand_size) returns second {
    identical(first, second)
  }

  state.same_times_answered(one, other)
  prove identical(unseen(one, patron_id, number), unseen(other, patron_id, number))
}
