// Who may vote in a round.
pub table Voters | label: Str {
  card_holders   | "Library card holders"
  anyone         | "Anyone with an account"
}
