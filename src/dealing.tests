// Each candidate is written as its id, its answers, and the hands that it's waiting in.
fn dealt_from(candidates: [(Str, Int, Int)], hand_size: Size) -> Text {
  given = candidates.map(((id, answers, unanswered)) => Candidate { id, answers, unanswered })
  least_answered(given, hand_size).map(candidate => candidate.id).join(" ")
}

expect dealt_from([], 3) == ""
expect dealt_from([("a", 9, 0), ("b", 4, 0)], 3) == "b a"
expect dealt_from([("a", 9, 0), ("b", 4, 0), ("late", 0, 0), ("c", 5, 0)], 2) == "late b"

test "the hands that a suggestion is in only break a tie" {
  expect dealt_from([("a", 1, 1), ("b", 1, 0), ("c", 1, 0)], 2) == "b c"
  expect dealt_from([("a", 2, 0), ("b", 1, 50)], 1) == "b"
}

test "as patrons come and go, no suggestion gets two answers ahead of another" (
  suggestions: u8,
  hand_sizes: List<u8>,
) {
  var pool = List.filled_by(Int(suggestions % 20) + 1, i => Candidate {
    id: "{i}",
    answers: 0,
    unanswered: 0,
  })

  for hand_size in hand_sizes {
    hand = least_answered(pool, hand_size % 7).map(dealt => dealt.id)
    for edit candidate in pool {
      if hand.has(candidate.id) { candidate.answers += 1 }
    }

    counts = pool.map(candidate => candidate.answers)
    expect (counts.max() else 0) - (counts.min() else 0) <= 1
  }
}
