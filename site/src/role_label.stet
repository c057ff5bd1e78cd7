// What the screens call each role.
import ../../src/roles { Role }

pub table role_label(role: Role) -> Str {
  :patron    => "Patron"
  :librarian => "Librarian"
  :admin     => "Admin"
}
