// What the library means to do about a ranked suggestion. `tone` is the class of its badge.
pub table Plan | label: Str        | tone: Literal {
  undecided    | "No decision yet" | "muted"
  considering  | "Looking into it" | "warning"
  planned      | "Planned"         | "primary"
  done         | "Done"            | "success"
  not_possible | "Not possible"    | "danger"
}
