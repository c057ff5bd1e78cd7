// The librarians' list of accounts. For anyone else the query is refused, and they get the error
// page.
import extra/data_table { Query }
import ../../src/account
import ../../src/people { Person }
import ./invite_dialog { InviteDialog }
import ./layout { Layout }
import ./library_card_dialog { LibraryCardDialog }
import ./people_search { row_for }
import ./person_menu { PersonMenu }
import ./role_label { role_label }
import ./slip_dialog { SlipDialog }

view PeopleScreen() at "/people" in Layout {
  live everyone = await Server.people.list()
  live me = await Server.account.me()
  live is_admin = @me.role is :admin
  live columns = [
    data_table.column("person.name", "Name"),
    data_table.column("person.email", "Email"),
    data_table.column("person.card_number", "Library card", also_shows: ["card_as_typed"]),
    data_table.column("person.role", "Role"),
    data_table.actions_column("Change"),
  ]
  var query = Query {}
  live rows = @everyone.map(person => row_for(person, @query.search))
  live table = data_table.table(
    @rows,
    row => row.person.id,
    @columns,
    query: @query,
    default_sort: "-person.role",
    on.query: { @query = value },
  )
  var is_inviting = false
  var is_making_slip = false
  var library_card_for: Text? = none

  <title>"People"</title>
  <header>
    <hgroup>
      <h1>"People"</h1>
      <p>
        "Patrons join by email, or with a slip for their card. An admin makes someone a librarian."
      </p>
    </hgroup>
    <button class="outlined" on.click={@is_inviting = true}>"Invite someone"</button>
    <button class="primary" on.click={@is_making_slip = true}>"Make a slip"</button>
  </header>

  // A slip is handed to a patron, so the list mustn't be under it on the paper.
  <div class="card stack" class.screen-only={@is_making_slip}>
    <data_table.Search table={@table}/>
    <data_table.Table table={@table} label="People">
      view cell(row, field) {
        person = row.person
        match field {
          "person.role" => <RoleCell person={person}/>
          "actions" => if person.may_change {
            <PersonMenu
              person={person}
              is_admin={@is_admin}
              on.library_card={@library_card_for = person.id}
            />
          }
          else => "{@table.cell_text(row, field)}"
        }
      }
    </data_table.Table>
    <data_table.Footer table={@table}/>
  </div>
  if @is_inviting {
    <InviteDialog is_admin={@is_admin} on.close={@is_inviting = false}/>
  }
  if @is_making_slip {
    <SlipDialog everyone={@everyone} on.close={@is_making_slip = false}/>
  }
  if @everyone.first_where(person => person.id == @library_card_for) is some(person) {
    <LibraryCardDialog person={person} key={person.id} on.close={@library_card_for = none}/>
  }
}

view RoleCell(person: Person) {
  <div class="row">
    {role_label(person.role)}
    if person.is_invited { <span class="badge warning">"Invited"</span> }
    if person.is_disabled { <span class="badge danger">"Disabled"</span> }
  </div>
}
