// The organizers' table of accounts.
import fields
import icons { Icon }
import extra/data_table { column, DataTable }
import widgets/menus { Menu, MenuItem }
import ../../src/account
import ../../src/festival
import ../../src/people { Person }
import ../../src/roles { Role }
import ./invite_form { InviteDialog, role_label }
import ./shell { Shell }

data PersonRow { id: Text, name: Text, email: Text, crew: Text, role: Text, status: Text }

PersonRow is fields.Fields

fn row_for(person: Person) -> PersonRow {
  PersonRow {
    id: person.id,
    name: person.name,
    email: person.email,
    crew: person.crew?.name else "No crew",
    role: role_label(person.role),
    status: status_of(person.is_disabled, person.is_invited),
  }
}

table status_of(is_disabled: Bool, is_invited: Bool) -> Str {
  true  | _     => "Disabled"
  false | true  => "Invited"
  false | false => "Active"
}

view PeopleScreen() at "/people" in Shell {
  live everyone = await Server.people.list()
  live overview = await Server.festival.overview()
  live is_admin = await Server.account.is_admin()
  live columns = [
    column("name", "Name"),
    column("email", "Email"),
    column("crew", "Crew", filter: true),
    column("role", "Role", filter: true),
    column("status", "Status", cell_class: "card-top"),
    data_table.actions_column("Actions"),
  ]
  live table =
    data_table.table(@everyone.map(row_for), row => row.id, @columns, default_sort: "name")
  var is_inviting = false

  <title>"People"</title>
  <header>
    <hgroup>
      <h1>"People"</h1>
      <p>
        "Invite someone straight into a crew, or add them on the crew's own screen once they've joined."
      </p>
    </hgroup>
    <button class="primary" on.click={@is_inviting = true}>
      <Icon name={icons.mail}/>"Invite someone"
    </button>
  </header>
  <DataTable table={@table} label="People">
    view cell(row, field) {
      person = @everyone.first_where(it => it.id == row.id) else return
      match field {
        "crew" => {
          if person.crew is some(crew) {
            <a href="/crews/{crew.id}">{crew.name}</a>
          } else {
            <span class="muted">{row.crew}</span>
          }
        }
        "actions" => if person.may_change { <PersonMenu person={person} is_admin={@is_admin}/> }
        else => "{@table.cell_text(row, field)}"
      }
    }
  </DataTable>
  if @is_inviting {
    <InviteDialog crews={@overview.crews} is_admin={@is_admin} on.close={@is_inviting = false}/>
  }
}

view PersonMenu(person: Person, is_admin: Bool) {
  <Menu class="ghost icon" aria-label="Change {person.email}">
    view label() { <Icon name={icons.ellipsis}/> }
    for role in Role.all.filter(it => is_admin and it != person.role) key role {
      <MenuItem on.click={Server.people.set_role(person.id, role)}>
        "Make {role_label(role).lower_ascii()}"
      </MenuItem>
    }
    <MenuItem on.click={Server.people.set_disabled(person.id, not person.is_disabled)}>
      if person.is_disabled { "Enable" } else { "Disable" }
    </MenuItem>
    if person.is_invited {
      <MenuItem on.click={Server.people.withdraw(person.id)}>"Withdraw invitation"</MenuItem>
    }
  </Menu>
}
