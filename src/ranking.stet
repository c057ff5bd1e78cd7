// Ranks suggestions by their share of yes answers.

// All that a share is worked out from. It has no field for skips, so they can't affect one.
pub data Score { yes: Size, no: Size }

pub data Tally { id: Text, score: Score, skips: Size }

pub data Rank { place: Int, score: Score }

// `judged` counts yes and no together. A suggestion that has too few has no rank, and so no score
// for anything to show.
pub data Standing { id: Text, judged: Int, skips: Int, rank: Rank? }

// The best come first, and those with no rank last. Among equals the most judged comes first.
pub fn standings(tallies: [Tally], minimum: Int) -> List<Standing> {
  claim is_permutation(result, tallies.map(tally => standing(tally, tallies, minimum)))
  claim is_in_order(result)
  claim is_permutation(result.map(line => line.id), tallies.map(tally => tally.id))

  var listed = tallies.map(tally => standing(tally, tallies, minimum))
  spec unsorted = listed
  listed.sort_by(line => (line.rank?.place else Int.max_value(), -line.judged))
  prove unsorted.map(line => line.id) == tallies.map(tally => tally.id)
  listed
}

fn standing(tally: Tally, tallies: [Tally], minimum: Int) -> Standing {
  claim (result.rank is none) == (tally.score.yes + tally.score.no < minimum)
  claim if result.rank is some(rank) {
    rank.score == tally.score
      and rank.place == 1 + tallies.count(other => is_ahead(other.score, tally.score, minimum))
  }

  Tally { id, score, skips } = tally
  rank = if score.is_enough(minimum) {
    some(Rank { place: place(score, tallies, minimum), score })
  } else {
    none
  }

  Standing { id, judged: score.judged(), skips, rank }
}

// Ties share a place, as in 1, 2, 2, 4.
fn place(score: Score, tallies: [Tally], minimum: Int) -> Int {
  1 + tallies.count(other => other.score.is_enough(minimum) and other.score.beats(score))
}

fn Score.judged(self) -> Int { @yes + @no }

fn Score.is_enough(self, minimum: Int) -> Bool { @judged() >= minimum }

// Compares the two fractions without dividing, so that rounding never makes or breaks a tie.
fn Score.beats(self, other: Score) -> Bool { i128(@yes) * other.no > i128(other.yes) * @no }

// To the nearest whole percent, except that 0 and 100 mean that nobody disagreed.
pub fn Score.percent(self) -> Int {
  require @yes + @no > 0
  claim 0 <= result <= 100
  claim (result == 0) == (@yes == 0) and (result == 100) == (@no == 0)
  claim @is_near(result)

  if @yes == 0 { return 0 }
  if @no == 0 { return 100 }
  judged = i128(@judged())
  Int((200 * i128(@yes) + judged) / (2 * judged)).clamp(1, 99)
}

// Less than one point from the true share.
pub spec fn Score.is_near(self, percent: Int) -> Bool {
  (percent - 1) * (@yes + @no) < 100 * @yes < (percent + 1) * (@yes + @no)
}

// ## What's proved of any two suggestions

// The share as SPEC.md defines it: a's yes / (yes + no) is more than b's.
spec fn has_higher_share(a: Score, b: Score) -> Bool {
  a.yes * (b.yes + b.no) > b.yes * (a.yes + a.no)
}

pub spec fn is_ahead(a: Score, b: Score, minimum: Int) -> Bool {
  a.yes + a.no >= minimum and has_higher_share(a, b)
}

pub spec fn is_in_order(lines: [Standing]) -> Bool {
  every i in 1..lines.size { may_follow(lines[i - 1], lines[i]) }
}

spec fn may_follow(upper: Standing, lower: Standing) -> Bool {
  if upper.rank?.place == lower.rank?.place { return upper.judged >= lower.judged }
  place = lower.rank?.place else return true
  upper.rank is some(rank) and rank.place < place
}

// One is placed ahead of the other exactly if its share is higher, so equal shares tie.
pub proof fn places_follow_shares(a: Tally, b: Tally, tallies: [Tally], minimum: Int) {
  require minimum >= 1 and tallies.has(a) and tallies.has(b)
  claim if standing(a, tallies, minimum).rank is some(first)
      and standing(b, tallies, minimum).rank is some(second) {
    (first.place < second.place) == has_higher_share(a.score, b.score)
  }
}

// However many skips each suggestion gets, every rank and score stays as it was.
pub proof fn skips_change_nothing(
  tally: Tally,
  tallies: [Tally],
  minimum: Int,
  skips: Size,
  others: [Tally],
) {
  require others.map(it => it.score) == tallies.map(it => it.score)
  claim standing(Tally { ..tally, skips }, others, minimum).rank
    == standing(tally, tallies, minimum).rank
}

// Not even the order of the list gives away the score of a suggestion that has no rank.
pub proof fn unranked_scores_change_nothing(tallies: [Tally], others: [Tally], minimum: Int) {
  require tallies.size == others.size
  require every i, tally in tallies { looks_the_same(tally, others[i], minimum) }
  claim identical(standings(tallies, minimum), standings(others, minimum))

  prove every tally in tallies {
    tallies.count(it => is_ahead(it.score, tally.score, minimum))
      == others.count(it => is_ahead(it.score, tally.score, minimum))
  }

  prove every i, tally in tallies {
    identical(standing(tally, tallies, minimum), standing(others[i], others, minimum))
  }
}

spec fn looks_the_same(a: Tally, b: Tally, minimum: Int) -> Bool {
  judged = a.score.yes + a.score.no
  (a.id, a.skips) == (b.id, b.skips)
    and judged == b.score.yes + b.score.no
    and (judged < minimum or a.score == b.score)
}
