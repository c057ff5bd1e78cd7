// The patrons' answers. Their table is private to this module, so these functions give all that the
// rest of the server can learn from it.
part of state

// The answer is always the caller's own.
pub fn State.cast(edit self, tx: saved_state.Tx, suggestion_id: Str, ballot: Ballot) {
  @ballots.insert((tx.user_id, suggestion_id), Private(tx.user_id, ballot))
}

pub fn State.has_answered(self, patron_id: Str, suggestion_id: Str) -> Bool {
  @ballots.has((patron_id, suggestion_id))
}

// Only the server's sign-in can make a User, so nobody can ask for another person's answer.
pub fn State.own_answer(self, user: User, suggestion_id: Str) -> Answer? {
  stored = try @ballots.get((user.id, suggestion_id))
  stored.read(private_rows.read_as(user.id))?.answer
}

// Counts yes, no and skip alike, so it says nothing of the score.
pub fn State.answer_count(self, suggestion_id: Str) -> Int {
  @ballots.count_by(it => it.suggestion, suggestion_id)
}

pub fn State.turnout(self, number: Int) -> Turnout {
  claim result.answers == @cast_in(number).size
  claim result.patrons == SpecSet.of(@cast_in(number).map(key => key.0)).size()

  keys = @ballots.all_with_key(it => it.round, number).keys()
  patrons = Set.of(keys.map(key => key.0))
  prove every key: CardKey { keys.has(key) == @cast_in(number).has(key) }
  proof pigeonhole(keys, key => key, @cast_in(number))
  proof pigeonhole(@cast_in(number), key => key, keys)
  prove every id: Text {
    patrons.has(id) == SpecSet.of(@cast_in(number).map(key => key.0)).has(id)
  }

  prove SpecSet.of(patrons.keys()) == SpecSet.of(@cast_in(number).map(key => key.0))
  Turnout { patrons: patrons.size, answers: keys.size }
}

// The only way to a score that isn't published. Only an export that's for librarians has a Staff.
pub fn State.standings(self, _: Staff, number: Int) -> List<Standing> { @rank_round(number) }

fn State.rank_round(self, number: Int) -> List<Standing> {
  round = @rounds.get(number) else return []
  ranking.standings(@suggestions_in(number).map(id => @tally(id)), round.minimum)
}

fn State.tally(self, id: Str) -> Tally {
  Tally {
    id,
    score: Score { yes: @count(id, :yes), no: @count(id, :no) },
    skips: @count(id, :skip),
  }
}

fn State.count(self, suggestion_id: Str, answer: Answer) -> Size {
  @ballots.count_by(it => it.answer, (suggestion_id, Int(answer)))
}
