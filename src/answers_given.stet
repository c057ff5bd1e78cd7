// What patrons have said, read from the saved ballots one by one. These definitions are only for
// claims, and are never built. The server counts by its indexes, so keep these apart from that
// code, or one slip would change both.
part of state

spec fn opened(stored: Private<Ballot>) -> Ballot? {
  stored.read(private_rows.read_as(stored.owner))
}

// The key of each ballot that was cast in this round.
spec fn State.cast_in(self, number: Int) -> [CardKey] {
  @ballots.contents().filter((_, stored) => opened(stored)?.round == number).keys()
}
