// The patrons' answers. Their table is private to this module, so these functions give all that the
// rest of the server can learn from it.
part of state

// The answer is always the caller's own.
pub fn State.cast(edit self, tx: saved_state.Tx, suggestion_id: Str, ballot: Ballot) {
  @ballots.insert((tx.user_id, suggestion_id), Private(tx.user_id, ballot))
}

pub fn State.has_answered(self, patron_id: Str, suggestion_id: Str) -> Bool {
  claim result == (@answer_given(patron_id, suggestion_id) is not none)

  @ballots.has((patron_id, suggestion_id))
}

// Only the server's sign-in can make a User, so nobody can ask for another person's answer.
pub fn State.own_answer(self, user: User, suggestion_id: Str) -> Answer? {
  claim result is none or result == @answer_given(user.id, suggestion_id)
  claim if @is_sealed(user.id, suggestion_id) { result is none }

  if @sealed.has((user.id, suggestion_id)) { return none }
  stored = try @ballots.get((user.id, suggestion_id))
  stored.read(private_rows.read_as(user.id))?.answer
}

// This goes by which answers there are, and not by when they were given, so no clock can undo it.
pub fn State.seal_answers(edit self, patron_id: Str) {
  claim identical(self, State { ..old self, sealed: @sealed })
  claim every key: DealtKey {
    @is_sealed(key.0, key.1)
      == (old @is_sealed(key.0, key.1) or (key.0 == patron_id and @ballots.row(key) is not none))
  }

  keys = @ballots.all().under(patron_id).keys()
  for done, key in keys {
    invariant every other: DealtKey {
      @is_sealed(other.0, other.1) == (old @is_sealed(other.0, other.1) or keys[..done].has(other))
    }

    @sealed.put(key, ())
  }
}

// Counts yes, no and skip alike, so it says nothing of the score.
pub fn State.answer_count(self, suggestion_id: Str) -> Int {
  claim result == @times_answered(suggestion_id)

  count = @ballots.count_by(it => it.suggestion, suggestion_id)
  spec rows = @ballots.rows_with(it => it.suggestion, suggestion_id)
  prove every key: DealtKey { rows.has(key) == @ballots_on(suggestion_id).has(key) }
  prove rows == @ballots_on(suggestion_id)
  count
}

pub fn State.turnout(self, number: Int) -> Turnout {
  claim result.answers == @cast_in(number).size
  claim result.patrons == SpecSet.of(@cast_in(number).map(key => key.0)).size()

  keys = @ballots.all_with_key(it => it.round, number).keys()
  patrons = Set.of(keys.map(key => key.0))

  // The index finds just the round's ballots, and each of them once.
  prove every key: DealtKey { keys.has(key) == @cast_in(number).has(key) }
  proof pigeonhole(keys, key => key, @cast_in(number))
  proof pigeonhole(@cast_in(number), key => key, keys)
  prove every id: Text {
    patrons.has(id) == SpecSet.of(@cast_in(number).map(key => key.0)).has(id)
  }

  prove SpecSet.of(patrons.keys()) == SpecSet.of(@cast_in(number).map(key => key.0))
  Turnout { patrons: patrons.size, answers: keys.size }
}

// The only way to a score that isn't published, and it gives none until the round is over. Only an
// export that's for librarians has a Staff.
pub fn State.standings(self, _: Staff, number: Int) -> List<Standing> {
  if @is_over(number) { @rank_round(number) } else { @count_round(number) }
}

// The rules refuse this while the round is open.
pub fn State.save_results(edit self, _: Staff, number: Int, message: Message, now: Moment) {
  @publications.insert(number, Publication {
    published_at: now,
    message,
    standings: @rank_round(number),
    turnout: @turnout(number),
  })
}

// The fewest yes or no answers come first, and then the oldest. This never counts a yes or a no.
fn State.count_round(self, number: Int) -> List<Standing> {
  lines = @suggestions_in(number).map(id => {
    skips = @count(id, :skip)
    Standing { id, judged: @answer_count(id) - skips, skips, rank: none }
  })

  lines.sorted_by(line => line.judged)
}

fn State.rank_round(self, number: Int) -> List<Standing> {
  claim if @rounds.row(number) is not none {
    is_permutation(result.map(line => line.id), @suggestions_in(number))
  }

  claim every line in result {
    @rounds.row(number) is some(round) and @is_earned(line, @suggestions_in(number), round.minimum)
  }

  claim ranking.is_in_order(result)

  round = @rounds.get(number) else return []
  ids = @suggestions_in(number)
  tallies = ids.map(id => @tally(id))

  // Counting the tallies that are ahead is the same as counting the suggestions that are.
  prove every tally in tallies {
    tallies.count(other => ranking.is_ahead(other.score, tally.score, round.minimum))
      == ids.count(other => @is_ahead(other, tally.id, round.minimum))
  }

  ranking.standings(tallies, round.minimum)
}

fn State.tally(self, id: Str) -> Tally {
  claim result.id == id and result.skips == @times_said(id, :skip)
  claim result.score.yes == @times_said(id, :yes) and result.score.no == @times_said(id, :no)

  Tally {
    id,
    score: Score { yes: @count(id, :yes), no: @count(id, :no) },
    skips: @count(id, :skip),
  }
}

fn State.count(self, suggestion_id: Str, answer: Answer) -> Size {
  claim result == @times_said(suggestion_id, answer)

  count = @ballots.count_by(it => it.answer, (suggestion_id, Int(answer)))
  spec rows = @ballots.rows_with(it => it.answer, (suggestion_id, Int(answer)))
  prove every key: DealtKey {
    rows.has(key) == @ballots_saying(suggestion_id, answer).has(key)
  }

  prove rows == @ballots_saying(suggestion_id, answer)
  count
}
