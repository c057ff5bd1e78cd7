// Proves that a patron or a visitor learns nothing of how anyone else answered, beyond what's
// published. Nothing calls this code. Each function makes one call in two worlds, where other
// patrons may have said anything at all, and claims that the reply or the refusal is the same.
//
// Add a function here for each new export that takes a State and no Staff.
import server/backend { Now, User }
import ./access
import ./account
import ./results
import ./state { State }
import ./suggestions
import ./voting

type Outcome<T, E> = replied(T) | refused(E)

fn outcome<T, E>(call: fn() -> T fails E) -> Outcome<T, E> {
  :replied(call() catch refusal { return :refused(refusal) })
}

pub fn results_hide_answers(one: State, other: State, wanted: Int?) -> ProofOnly<Bool>
    fails nothing {
  proved require one.differs_only_in_answers(other)
  claim result

  first =
    (outcome(() => results.published_rounds(one)), outcome(() => results.of_round(one, wanted)))
  second =
    (outcome(() => results.published_rounds(other)), outcome(() => results.of_round(other, wanted)))
  proof_only(identical(first, second))
}

pub fn account_hides_answers(one: State, other: State, user: User, caller: User?) -> ProofOnly<Bool>
    fails nothing {
  proved require one.differs_only_in_answers(other)
  claim result

  first =
    (outcome(() => account.me(user, one)), outcome(() => account.me_if_signed_in(caller, one)))
  second =
    (outcome(() => account.me(user, other)), outcome(() => account.me_if_signed_in(caller, other)))
  proof_only(identical(first, second))
}

pub fn own_suggestions_hide_answers(
  one: State,
  other: State,
  user: User,
  now: Now,
) -> ProofOnly<Bool> fails nothing {
  proved require one.differs_only_in_answers(other)
  claim result

  first = outcome(() => suggestions.mine(user, one, now))
  second = outcome(() => suggestions.mine(user, other, now))
  proof state.same_times_answered(one, other)
  prove identical(access.own_suggestions(one, user), access.own_suggestions(other, user))
  proof_only(identical(first, second))
}

pub fn hand_hides_answers(one: State, other: State, user: User, now: Now) -> ProofOnly<Bool>
    fails nothing {
  proved require one.differs_only_in_answers(other) and one.has_same_answers_from(other, user.id)
  claim result

  first = outcome(() => voting.hand(user, one, now))
  second = outcome(() => voting.hand(user, other, now))
  spec ids = one.suggestions_in(one.latest_round())
  prove identical(ids, other.suggestions_in(one.latest_round()))
  prove every id: Text {
    one.answer_given(user.id, id) == other.answer_given(user.id, id)
  }

  prove ids.count(id => one.has_answered(user.id, id))
    == ids.count(id => other.has_answered(user.id, id))
  prove ids.filter(id => one.has_answered(user.id, id))
    == ids.filter(id => other.has_answered(user.id, id))
  proof_only(identical(first, second))
}
