// What a suggestion can be about. A topic is only a label, and never affects dealing or ranking.
pub table Topic | label: Str {
  sessions      | "Sessions and booking"
  space         | "Space and quiet"
  equipment     | "Equipment and software"
  printing      | "Printing and scanning"
  help          | "Help and accessibility"
  other         | "Something else"
}
