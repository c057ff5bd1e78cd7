// What a librarian or an admin can do to someone's account, from their row in People.
import icons { Icon }
import widgets/menus
import ../../src/people { Person }
import ../../src/roles { Role }

pub view PersonMenu(person: Person, is_admin: Bool, on.library_card) {
  <menus.Menu
    class="icon ghost"
    aria-label="Change {person.email else person.card_number else person.name}"
  >
    view label() { <Icon name={icons.ellipsis}/> }
    if person.role is :patron and not person.is_invited {
      <menus.MenuItem on.click={on.library_card()}>
        if person.card_number is none { "Add a library card" } else { "Replace their card" }
      </menus.MenuItem>
    }
    for role in Role.all.filter(it => is_admin and person.email is not none and it != person.role)
        key role {
      <menus.MenuItem on.click={await Server.people.set_role(person.id, role)}>
        "Make {role.name}"
      </menus.MenuItem>
    }
    <menus.MenuItem on.click={await Server.people.set_disabled(person.id, not person.is_disabled)}>
      if person.is_disabled { "Enable" } else { "Disable" }
    </menus.MenuItem>
    if person.is_invited {
      <menus.MenuItem on.click={await Server.people.withdraw(person.id)}>
        "Withdraw the invitation"
      </menus.MenuItem>
    }
  </menus.Menu>
}
