// Dealing a patron their hand, and taking their answers.
import calls
import server/backend { Now, Tx, User }
import ./access
import ./dealing { Candidate }
import ./rounds { RoundInfo }
import ./saved/card { Answer, Ballot, Card }
import ./saved/suggestion { Wording }
import ./state { State }

// It has no author and no count, so that nothing sways the answer.
pub data HandCard { key id: Text, wording: Wording, answer: Answer? }

// `cards` is the latest hand, answered or not. `answered` and `unseen` count all of the round's
// suggestions that this patron has answered, and has yet to be dealt.
pub data Hand { round: RoundInfo?, cards: List<HandCard> = [], answered: Int = 0, unseen: Int = 0 }

export query hand(user: User, db: State, now: Now) -> Hand {
  access.check_is_patron(user.role)
  (number, round) = (db.latest_round(), rounds.latest_info(db, now))
  if not db.is_open(number, now) { return Hand { round } }

  cards = latest_hand(db, user.id, number).map(id => HandCard {
    id,
    wording: db.suggestions.get(id)?.wording else panic("an approved suggestion is never deleted"),
    answer: db.own_answer(user, id),
  })

  Hand {
    round,
    cards,
    answered: db.suggestions_in(number).count(id => db.has_answered(user.id, id)),
    unseen: unseen(db, user.id, number).size,
  }
}

// This does nothing while the patron has cards to answer, so a reload or a second tab can't be used
// to fish for a friend's suggestion.
export mutation deal(edit db: State, edit tx: Tx) {
  access.check_is_patron(tx.role)
  number = db.latest_round()
  round = db.rounds.get(number) else fail calls.invalid("Voting hasn't started yet.")
  if not db.is_open(number, tx.now) { fail calls.invalid("Voting has ended for this round.") }
  if latest_hand(db, tx.user_id, number).any(id => not db.has_answered(tx.user_id, id)) { return }

  next_hand = hands_dealt(db, tx.user_id) + 1
  candidates = unseen(db, tx.user_id, number).map(id => candidate(db, id))
  for position, dealt in dealing.least_answered(candidates, round.hand_size) {
    db.cards.insert((tx.user_id, dealt.id), Card { hand: next_hand, position })
  }
}

export mutation answer(edit db: State, edit tx: Tx, id: Text, answer: Answer) {
  access.check_is_patron(tx.role)
  round = access.round_to_answer_in(db, tx.user_id, id, tx.now)
  db.cast(tx, id, Ballot { answer, round })
}

// The round's suggestions that the patron didn't write and has never been dealt, oldest first.
fn unseen(db: State, patron_id: Str, number: Int) -> List<Text> {
  db.suggestions_in(number).filter(
    id => db.suggestions.get(id)?.author_id != patron_id and not db.cards.has((patron_id, id))
  )
}

fn candidate(db: State, id: Str) -> Candidate {
  answers = db.answer_count(id)
  Candidate { id, answers, unanswered: db.cards.count_by(it => it.suggestion, id) - answers }
}

fn hands_dealt(db: State, patron_id: Str) -> Int {
  db.cards.all().under(patron_id).map(row => row.value().hand).max() else 0
}

// The ids in the patron's latest hand, as they were dealt, without any that aren't in this round.
fn latest_hand(db: State, patron_id: Str, number: Int) -> List<Text> {
  latest = hands_dealt(db, patron_id)
  db.cards.all()
    .under(patron_id)
    .to_list()
    .filter(((key, card)) => card.hand == latest and db.round_of(key.1) == number)
    .sorted_by(((_, card)) => card.position)
    .map(((key, _)) => key.1)
}
