// The managing editor's list of accounts. For anyone else the query is refused, and they get the
// error page.
import icons { Icon }
import extra/data_table
import widgets/dialog { AlertDialog }
import widgets/menus { Menu, MenuItem, RadioItem }
import ../../share/roles { Role }
import ../../src/people { Person }
import ./layout { Field, FormButtons, Shell }

view PeopleScreen() at "/people" in Shell {
  live everyone = await Server.people.list()
  live columns = [
    data_table.column("name", "Name"),
    data_table.column("email", "Email"),
    data_table.column("role", "Role"),
    data_table.actions_column("Changes"),
  ]
  live table = data_table.table(@everyone, person => person.id, @columns, default_sort: "name")
  var is_inviting = false

  <title>"People"</title>
  <header>
    <hgroup>
      <h1>"People"</h1>
      <p>
        "Viewers follow along, production editors report on articles, and managing editors run the issues."
      </p>
    </hgroup>
    <button class="primary" on.click={@is_inviting = true}>"Invite someone"</button>
  </header>
  <data_table.Table table={@table} label="Accounts">
    view cell(person, field) {
      match field {
        "role" => <div class="row">
          <span>{person.role.label}</span>
          if person.is_invited { <span class="badge">"Invited"</span> }
          if person.is_disabled { <span class="badge danger">"Disabled"</span> }
        </div>
        "actions" => if person.may_change { <PersonMenu person={person}/> }
        else => "{@table.cell_text(person, field)}"
      }
    }
  </data_table.Table>
  if @table.page_count > 1 { <data_table.Footer table={@table}/> }
  if @is_inviting { <InviteDialog on.close={@is_inviting = false}/> }
}

view PersonMenu(person: Person) {
  <Menu class="ghost icon small" aria-label="Change {person.email}">
    view label() { <Icon name={icons.ellipsis}/> }
    for role in Role.all key role {
      <RadioItem
        checked={role == person.role}
        on.click={await Server.people.set_role(person.id, role)}
      >
        {role.label}
      </RadioItem>
    }
    <hr/>
    <MenuItem on.click={await Server.people.set_disabled(person.id, not person.is_disabled)}>
      if person.is_disabled { "Enable account" } else { "Disable account" }
    </MenuItem>
    if person.is_invited {
      <MenuItem on.click={await Server.people.withdraw(person.id)}>"Withdraw invitation"</MenuItem>
    }
  </Menu>
}

view InviteDialog(on.close) {
  <AlertDialog aria-label="Send an invitation" on.close={on.close()}>
    <h2>"Send an invitation"</h2>
    <form
      on.submit={
        await Server.people.invite(form)
        on.close()
      }
    >
      <Field label="Their name" name="name" required autocomplete="off"/>
      <Field label="Their email" name="email" type="email" required autocomplete="off"/>
      <label>
        "Their role"
        <select name="role" value="production_editor">
          for role in Role.all key role { <option value={role}>{role.label}</option> }
        </select>
      </label>
      <p class="muted">"A managing editor can demote or disable any other, including you."</p>
      <FormButtons label="Invite" on.cancel={on.close()}/>
    </form>
  </AlertDialog>
}
