// The librarians' list of accounts. For anyone else the query is refused, and they get the error
// page.
import fields
import icons { Icon }
import extra/data_table { Query }
import widgets/dialog
import widgets/menus
import widgets/toasts
import ../../share/card_numbers
import ../../src/account
import ../../src/people { Person }
import ../../src/roles { Role }
import ./form_parts { DialogFooter, Field }
import ./library_card_dialog { LibraryCardDialog }
import ./layout { Layout }
import ./slip_dialog { SlipDialog }

view PeopleScreen() at "/people" in Layout {
  live everyone = await Server.people.list()
  live me = await Server.account.me()
  live is_admin = @me.role is :admin
  live columns = [
    data_table.column("person.name", "Name"),
    data_table.column("person.email", "Email"),
    data_table.column("person.card_number", "Library card", also_shows: ["card_as_typed"]),
    data_table.column("person.role", "Role"),
    data_table.actions_column("Change"),
  ]
  var query = Query {}
  live rows = @everyone.map(person => row_for(person, @query.search))
  live table = data_table.table(
    @rows,
    row => row.person.id,
    @columns,
    query: @query,
    default_sort: "-person.role",
    on.query: { @query = value },
  )
  var is_inviting = false
  var is_making_slip = false
  var library_card_for: Text? = none

  <title>"People"</title>
  <header>
    <hgroup>
      <h1>"People"</h1>
      <p>
        "Patrons join by email, or with a slip for their card. An admin makes someone a librarian."
      </p>
    </hgroup>
    <button class="outlined" on.click={@is_inviting = true}>"Invite someone"</button>
    <button class="primary" on.click={@is_making_slip = true}>"Make a slip"</button>
  </header>

  // A slip is handed to a patron, so the list mustn't be under it on the paper.
  <div class="card stack" class.screen-only={@is_making_slip}>
    <data_table.Search table={@table}/>
    <data_table.Table table={@table} label="People">
      view cell(row, field) {
        person = row.person
        match field {
          "person.role" => <RoleCell person={person}/>
          "actions" => if person.may_change {
            <PersonMenu
              person={person}
              is_admin={@is_admin}
              on.library_card={@library_card_for = person.id}
            />
          }
          else => "{@table.cell_text(row, field)}"
        }
      }
    </data_table.Table>
    <data_table.Footer table={@table}/>
  </div>
  if @is_inviting {
    <InviteDialog is_admin={@is_admin} on.close={@is_inviting = false}/>
  }
  if @is_making_slip {
    <SlipDialog everyone={@everyone} on.close={@is_making_slip = false}/>
  }
  if @everyone.first_where(person => person.id == @library_card_for) is some(person) {
    <LibraryCardDialog person={person} key={person.id} on.close={@library_card_for = none}/>
  }
}

// A card may be typed or scanned with spaces and hyphens, which its listed number doesn't have. So
// a row whose card matches also holds the search itself, for the table to find.
data Row { person: Person, card_as_typed: Text }

Row is fields.Fields

fn row_for(person: Person, search: Str) -> Row {
  is_match = person.card_number?.contains(card_numbers.tidy(search)) == true
  Row { person, card_as_typed: if is_match { search } else { "" } }
}

table label(role: Role) -> Str {
  :patron    => "Patron"
  :librarian => "Librarian"
  :admin     => "Admin"
}

view RoleCell(person: Person) {
  <div class="row">
    {label(person.role)}
    if person.is_invited { <span class="badge warning">"Invited"</span> }
    if person.is_disabled { <span class="badge danger">"Disabled"</span> }
  </div>
}

view PersonMenu(person: Person, is_admin: Bool, on.library_card) {
  <menus.Menu
    class="icon ghost"
    aria-label="Change {person.email else person.card_number else person.name}"
  >
    view label() { <Icon name={icons.ellipsis}/> }
    if person.role is :patron and not person.is_invited {
      <menus.MenuItem on.click={on.library_card()}>
        if person.card_number is none { "Add a library card" } else { "Replace their card" }
      </menus.MenuItem>
    }
    for role in Role.all.filter(it => is_admin and person.email is not none and it != person.role)
        key role {
      <menus.MenuItem on.click={await Server.people.set_role(person.id, role)}>
        "Make {role.name}"
      </menus.MenuItem>
    }
    <menus.MenuItem on.click={await Server.people.set_disabled(person.id, not person.is_disabled)}>
      if person.is_disabled { "Enable" } else { "Disable" }
    </menus.MenuItem>
    if person.is_invited {
      <menus.MenuItem on.click={await Server.people.withdraw(person.id)}>
        "Withdraw the invitation"
      </menus.MenuItem>
    }
  </menus.Menu>
}

view InviteDialog(is_admin: Bool, on.close) {
  <dialog.Dialog aria-label="Invite someone" on.close={on.close()}>
    <form
      on.submit={
        await Server.people.invite(form)
        toasts.show("They'll get an email with a link to choose a password.", kind: :success)
        on.close()
      }
    >
      <h2>"Invite someone"</h2>
      <Field label="Their name" name="name" required autocomplete="off"/>
      <Field label="Their email" name="email" type="email" required autocomplete="off"/>
      <label>
        "Their role"
        <select name="role">
          for role in Role.all.filter(it => is_admin or it is :patron) key role {
            <option value={role}>{label(role)}</option>
          }
        </select>
      </label>
      if is_admin {
        <p class="muted">"An admin can demote or disable any other admin, including you."</p>
      }
      <DialogFooter verb="Invite" on.cancel={on.close()}/>
    </form>
  </dialog.Dialog>
}
