// Which suggestions go into a patron's next hand.

// A suggestion that the patron could be dealt. `answers` counts every yes, no and skip alike, so
// nothing here can depend on a score. `unanswered` is how many other hands it's waiting in.
pub data Candidate { id: Text, answers: Int, unanswered: Int }

// Returns the least answered first. Among equals it prefers those in the fewest hands, so that
// patrons who sit down together don't all get the same hand, and then it keeps the given order.
pub fn least_answered(candidates: [Candidate], hand_size: Size) -> List<Candidate> {
  claim result.size == min(hand_size, candidates.size)
  claim every dealt in result { candidates.has(dealt) }

  // Nothing is passed over for a suggestion that has had more answers.
  claim every other in candidates {
    result.has(other) or every dealt in result { dealt.answers <= other.answers }
  }

  var hand = candidates.sorted_by(candidate => (candidate.answers, candidate.unanswered))
  hand.truncate(hand_size)
  hand
}
