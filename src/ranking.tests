// Each suggestion is written as its id and its yeses, noes and skips.
fn ranked(counts: [(Str, Size, Size, Size)], minimum: Int) -> List<Text> {
  tallies = counts.map(((id, yes, no, skips)) => Tally { id, score: Score { yes, no }, skips })
  standings(tallies, minimum)
    .map(line => if line.rank is some(rank) { "{rank.place} {line.id}" } else { "- {line.id}" })
}

expect ranked([], 3).is_empty()

test "the share decides, and not the number of yeses" {
  expect ranked([("early", 60, 40, 0), ("late", 4, 1, 0)], 5) == ["1 late", "2 early"]
}

test "skips neither reach the minimum nor lower a share" {
  expect ranked([("skipped", 2, 0, 50), ("a", 2, 1, 0), ("b", 3, 1, 99)], 3)
    == ["1 b", "2 a", "- skipped"]
}

test "equal shares tie, with the more judged listed first" {
  expect ranked([("a", 1, 1, 0), ("b", 0, 2, 0), ("c", 3, 3, 0), ("d", 2, 0, 0)], 2)
    == ["1 d", "2 c", "2 a", "4 b"]
}

test "shares that round to the same percent don't tie" {
  expect ranked([("a", 67, 33, 0), ("b", 200, 100, 0)], 1) == ["1 a", "2 b"]
}

test "the order of those with no rank says nothing of their scores" {
  expect ranked([("a", 0, 2, 0), ("b", 2, 0, 0), ("c", 0, 3, 0)], 4) == ["- c", "- a", "- b"]
}

expect Score { yes: 2, no: 1 }.percent() == 67
expect Score { yes: 1, no: 7 }.percent() == 13
expect Score { yes: 999, no: 1 }.percent() == 99
expect Score { yes: 1, no: 999 }.percent() == 1

test "places match a plain model that divides and sorts" (counts: List<(u8, u8)>, least: u8) {
  minimum = Int(least % 8) + 1
  scores = counts.map(((yes, no)) => Score { yes: yes % 7, no: no % 7 })
  shares =
    scores.filter(it => it.yes + it.no >= minimum).map(it => it.yes * 27_720 / (it.yes + it.no))
  best_first = shares.sorted().reversed()  // 27,720 divides by everything up to 12.
  expected = best_first.map(share => some(1 + (best_first.find(share) else never)))
  listed = standings(scores.map(score => Tally { id: "", score, skips: 0 }), minimum)
  expect listed.map(line => line.rank?.place)
    == expected + List<Int?>.filled(scores.size - shares.size, none)
}
