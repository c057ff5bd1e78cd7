// What patrons have said, read from the saved ballots one by one. These definitions are only for
// claims, and are never built. The server counts by its indexes, so keep these apart from that
// code, or one slip would change both.
part of state

// The store's counts stop here, far beyond what its memory could hold.
const most_counted = 1 << 50

spec fn opened(stored: Private<Ballot>) -> Ballot? {
  stored.read(private_rows.read_as(stored.owner))
}

pub spec fn State.answer_given(self, patron_id: Str, id: Str) -> Answer? {
  opened(try @ballots.row((patron_id, id)))?.answer
}

pub spec fn State.is_sealed(self, patron_id: Str, id: Str) -> Bool {
  @sealed.row((patron_id, id)) is not none
}

spec fn State.round_answered(self, key: DealtKey) -> Int? { opened(try @ballots.row(key))?.round }

// The key of each ballot that was cast in this round.
spec fn State.cast_in(self, number: Int) -> [DealtKey] {
  @ballots.contents().filter((_, stored) => opened(stored)?.round == number).keys()
}

spec fn State.ballots_on(self, id: Str) -> SpecMap<DealtKey, Private<Ballot>> {
  @ballots.contents().filter((key, _) => key.1 == id)
}

spec fn State.ballots_saying(self, id: Str, answer: Answer) -> SpecMap<DealtKey, Private<Ballot>> {
  @ballots.contents().filter((key, stored) => key.1 == id and opened(stored)?.answer == answer)
}

pub spec fn State.times_answered(self, id: Str) -> Int { min(@ballots_on(id).size(), most_counted) }

// How many patrons gave this answer to this suggestion.
spec fn State.times_said(self, id: Str, answer: Answer) -> Int {
  min(@ballots_saying(id, answer).size(), most_counted)
}

// ## Ranking, as SPEC.md defines it
// A skip is counted, and plays no other part.

spec fn State.times_judged(self, id: Str) -> Int { @times_said(id, :yes) + @times_said(id, :no) }

spec fn State.has_higher_share(self, id: Str, other: Str) -> Bool {
  @times_said(id, :yes) * @times_judged(other) > @times_said(other, :yes) * @times_judged(id)
}

// Whether `other` is ranked, and ahead of `id`.
spec fn State.is_ahead(self, other: Str, id: Str, minimum: Int) -> Bool {
  @times_judged(other) >= minimum and @has_higher_share(other, id)
}

// Whether this is the line that its suggestion's answers earn it, among those of `rivals`.
spec fn State.is_earned(self, line: Standing, rivals: [Text], minimum: Int) -> Bool {
  if line.judged != @times_judged(line.id) or line.skips != @times_said(line.id, :skip) {
    return false
  }

  rank = line.rank else return @times_judged(line.id) < minimum
  @times_judged(line.id) >= minimum
    and rank.score.yes == @times_said(line.id, :yes)
    and rank.score.no == @times_said(line.id, :no)
    and rank.place == 1 + rivals.count(other => @is_ahead(other, line.id, minimum))
}

// ## Two worlds

// The same patrons have answered the same suggestions, but may have said anything.
pub spec fn State.differs_only_in_answers(self, other: State) -> Bool {
  identical(other, State { ..self, ballots: other.ballots }) and every key: DealtKey {
    (@ballots.row(key) is none) == (other.ballots.row(key) is none)
  }
}

// Those that are sealed may still differ.
pub spec fn State.has_same_answers_from(self, other: State, patron_id: Str) -> Bool {
  every id: Text {
    @is_sealed(patron_id, id)
      or identical(@ballots.row((patron_id, id)), other.ballots.row((patron_id, id)))
  }
}

// The same patrons have answered in the same rounds and skipped the same suggestions, but any yes
// may be a no, and any no a yes.
pub spec fn State.differs_only_in_yes_or_no(self, other: State) -> Bool {
  @differs_only_in_answers(other) and every key: DealtKey {
    (@answer_given(key.0, key.1) == :skip) == (other.answer_given(key.0, key.1) == :skip)
      and @round_answered(key) == other.round_answered(key)
  }
}

// The counts that librarians may see are the same, and so is the score of anything that's ranked.
pub spec fn State.differs_only_in_unranked_scores(self, other: State, number: Int) -> Bool {
  round = @rounds.row(number) else return @differs_only_in_answers(other)
  @differs_only_in_answers(other) and every id: Text {
    @times_judged(id) == other.times_judged(id)
      and @times_said(id, :skip) == other.times_said(id, :skip)
      and (@times_judged(id) < round.minimum or @times_said(id, :yes) == other.times_said(id, :yes))
  }
}

pub proof fn same_times_answered(one: State, other: State) {
  require one.differs_only_in_answers(other)
  claim every id: Text { one.times_answered(id) == other.times_answered(id) }
}

pub proof fn counts_alike(one: State, other: State, number: Int) {
  require one.differs_only_in_yes_or_no(other) or one.differs_only_in_unranked_scores(other, number)
  claim if one.rounds.row(number) is not none
      and one.count_round(number) returns first
      and other.count_round(number) returns second {
    identical(first, second)
  }

  same_times_answered(one, other)
  if one.rounds.row(number) is none { return }
  prove every id: Text { one.times_said(id, :skip) == other.times_said(id, :skip) }
  prove identical(one.suggestions_in(number), other.suggestions_in(number))
}

pub proof fn same_turnout(one: State, other: State, number: Int) {
  require one.differs_only_in_yes_or_no(other)
  claim if one.turnout(number) returns first and other.turnout(number) returns second {
    first == second
  }

  // The same ballots were cast in the round, and so by the same patrons.
  (cast, other_cast) = (one.cast_in(number), other.cast_in(number))
  prove every key: DealtKey { cast.has(key) == other_cast.has(key) }
  pigeonhole(cast, key => key, other_cast)
  pigeonhole(other_cast, key => key, cast)
  prove cast.size == other_cast.size
  prove every id: Text {
    SpecSet.of(cast.map(key => key.0)).has(id) == SpecSet.of(other_cast.map(key => key.0)).has(id)
  }

  prove SpecSet.of(cast.map(key => key.0)) == SpecSet.of(other_cast.map(key => key.0))
}

pub proof fn ranks_alike(one: State, other: State, number: Int) {
  require one.differs_only_in_unranked_scores(other, number)
  claim if one.rank_round(number) returns first and other.rank_round(number) returns second {
    identical(first, second)
  }

  round = one.rounds.row(number) else return
  ids = one.suggestions_in(number)
  prove identical(ids, other.suggestions_in(number))
  ranking.unranked_scores_change_nothing(
    ids.map(id => one.tally(id)),
    ids.map(id => other.tally(id)),
    round.minimum,
  )
}
