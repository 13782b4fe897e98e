// The staff's list of accounts. For anyone else the query is refused, and they get the error page.
import icons { Icon }
import extra/data_table { DataTable, column }
import widgets/dialog
import widgets/menus
import widgets/toasts
import ../../src/account
import ../../src/people { Person }
import ../../src/roles { Role }
import ./layout { Field, Shell }

view PeopleScreen() at "/people" in Shell {
  live everyone = await Server.people.list()
  live is_manager = await Server.account.is_manager()
  live columns = [
    column("name", "Name"),
    column("email", "Email"),
    column("role", "Role", filter: true),
    data_table.actions_column("Changes"),
  ]
  live table = data_table.table(@everyone, person => person.id, @columns, default_sort: "name")
  var is_inviting = false

  <title>"People"</title>
  <main class="flow">
    <header>
      <h1>"People"</h1>
      <button class="primary" on.click={@is_inviting = true}>
        <Icon name={icons.plus}/>"Invite someone"
      </button>
    </header>
    <DataTable table={@table} label="People">
      view cell(person, field) {
        match field {
          "name" => <Name person={person}/>
          "actions" => if person.may_change {
            <PersonMenu person={person} is_manager={@is_manager}/>
          }
          else => "{@table.cell_text(person, field)}"
        }
      }
    </DataTable>
  </main>
  if @is_inviting {
    <InviteDialog is_manager={@is_manager} on.close={@is_inviting = false}/>
  }
}

view Name(person: Person) {
  "{person.name} "
  if person.is_invited { <span class="badge">"Invited"</span> }
  if person.is_disabled { <span class="badge danger">"Disabled"</span> }
}

view PersonMenu(person: Person, is_manager: Bool) {
  <menus.Menu class="ghost icon small" aria-label="Change {person.email}">
    view label() { <Icon name={icons.ellipsis}/> }
    for role in Role.all.filter(it => is_manager and it != person.role) key role {
      <menus.MenuItem on.click={set_role(person.id, role)}>"Make a {role.name}"</menus.MenuItem>
    }
    <menus.MenuItem on.click={set_disabled(person.id, not person.is_disabled)}>
      if person.is_disabled { "Enable" } else { "Disable" }
    </menus.MenuItem>
    if person.is_invited {
      <menus.MenuItem on.click={Server.people.withdraw(person.id)}>
        "Withdraw the invitation"
      </menus.MenuItem>
    }
  </menus.Menu>
}

action set_role(id: Text, role: Role) {
  overlap if running  // Every row shares these actions.

  show_withdrawn(await Server.people.set_role(id, role))
}

action set_disabled(id: Text, is_disabled: Bool) {
  overlap if running

  show_withdrawn(await Server.people.set_disabled(id, is_disabled))
}

// This stays until it's dismissed, and can be read while the dialog for inviting is open.
fn show_withdrawn(addresses: [Text]) {
  if addresses.is_empty() { return }
  toasts.show(
    "These staff invitations were withdrawn, so invite the right ones again: {addresses.join(", ")}",
    kind: :warning,
    duration: 0s,
  )
}

view InviteDialog(is_manager: Bool, on.close) {
  <dialog.Dialog aria-label="Invitation" on.close={on.close()}>
    <h2>"Invite someone"</h2>
    <form
      on.submit={
        await Server.people.invite(form)
        toasts.show("The invitation is on its way.", kind: :success)
        on.close()
      }
    >
      <Field label="Their name" name="name" required autocomplete="off"/>
      <Field label="Their email" name="email" type="email" required autocomplete="off"/>
      <label>
        "Their role"
        <select name="role">
          for role in Role.all.filter(it => is_manager or it is :customer) key role {
            <option value={role}>{role.name}</option>
          }
        </select>
      </label>
      if is_manager {
        <p class="muted">"A manager can demote or disable any other manager, including you."</p>
      }
      <footer>
        <button class="primary">"Invite"</button>
        <button type="button" on.click={on.close()}>"Cancel"</button>
      </footer>
    </form>
  </dialog.Dialog>
}
