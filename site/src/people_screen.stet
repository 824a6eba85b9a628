// The programmers' list of accounts. For anyone else the query is refused, and they get the error
// page.
import avatar { Avatar }
import fields
import icons { Icon }
import messages
import extra/data_table { DataTable, FilterOption }
import widgets/dialog
import widgets/menus
import widgets/toasts
import ../../src/account
import ../../src/people { Person }
import ../../src/roles { Role }
import ./layout { Field, Shell }

table Say                             | text: Literal? {
  panel                               | `Panel`
  about(count: Int)                   | `{count, plural, one {# listener is} other {# listeners are}} on the panel. Answers are never shown by name.`
  name                                | `Name`
  email                               | `Email`
  role                                | `Role`
  actions                             | `Actions`
  listener                            | `Listener`
  programmer                          | `Programmer`
  admin                               | `Admin`
  invited                             | `Invited`
  disabled                            | `Disabled`
  manage(email: Text)                 | `Manage {email}`
  disable                             | `Disable the account`
  enable                              | `Enable the account`
  withdraw                            | `Withdraw the invitation`
  invite_someone                      | `Invite someone`
  their_name                          | `Their name`
  their_email                         | `Their email`
  their_role                          | `Their role`
  admin_warning                       | `An admin can demote or disable any other admin, including you.`
  invite                              | `Invite`
  cancel                              | `Cancel`
  sent                                | `The invitation is on its way.`
  withdrawn(count: Int, emails: Text) | `{count, plural, one {# open invitation to be a programmer or an admin was withdrawn. You can send it again} other {# open invitations to be a programmer or an admin were withdrawn. You can send them again}}: {emails}`
}

Say is translated

fn role_label(role: Role) -> Text {
  match role {
    :listener => say(:listener)
    :programmer => say(:programmer)
    :admin => say(:admin)
  }
}

data Row { person: Person }

Row is fields.Fields

fn columns() -> List<data_table.Column> {
  kinds = Role.all.map(role => FilterOption { value: role.name, label: role_label(role) })
  [
    data_table.column("person.name", say(:name)),
    data_table.column("person.email", say(:email)),
    data_table.column("person.role", say(:role), options: kinds),
    data_table.actions_column(say(:actions)),
  ]
}

view PeopleScreen() at "/people" in Shell {
  live everyone = await Server.people.list()
  live panel_size = await Server.people.panel_size()
  live me = await Server.account.me()
  live is_admin = @me.role is :admin
  live rows = @everyone.map(person => Row { person })
  live table = data_table.table(@rows, row => row.person.id, columns(), default_sort: "person.name")
  var is_inviting = false

  <title>{say(:panel)}</title>
  <header>
    <hgroup><h1>{say(:panel)}</h1><p>{say(:about(@panel_size))}</p></hgroup>
    <button class="primary" on.click={@is_inviting = true}>{say(:invite_someone)}</button>
  </header>
  <DataTable table={@table} label={say(:panel)}>
    view cell(row, field) {
      <PersonCell person={row.person} field={field} is_admin={@is_admin}/>
    }
  </DataTable>
  if @is_inviting {
    <InviteDialog is_admin={@is_admin} on.close={@is_inviting = false}/>
  }
}

view PersonCell(person: Person, field: Str, is_admin: Bool) {
  match field {
    "person.name" => <span class="row">
      <Avatar name={person.name} aria-hidden="true"/>{person.name}
    </span>
    "person.email" => "{person.email}"
    "person.role" => <span class="chips">
      {role_label(person.role)}
      if person.is_invited { <span class="badge">{say(:invited)}</span> }
      if person.is_disabled { <span class="badge danger">{say(:disabled)}</span> }
    </span>
    else => if person.may_change { <PersonMenu person={person} is_admin={is_admin}/> }
  }
}

view PersonMenu(person: Person, is_admin: Bool) {
  <menus.Menu class="ghost icon small" aria-label={say(:manage(person.email))}>
    view label() { <Icon name={icons.ellipsis}/> }
    for role in Role.all if is_admin key role {
      <menus.RadioItem
        checked={role == person.role}
        on.click={tell_of_withdrawn(await Server.people.set_role(person.id, role))}
      >
        {role_label(role)}
      </menus.RadioItem>
    }
    <menus.MenuItem
      on.click={tell_of_withdrawn(
        await Server.people.set_disabled(person.id, not person.is_disabled)
      )}
    >
      {if person.is_disabled { say(:enable) } else { say(:disable) }}
    </menus.MenuItem>
    if person.is_invited {
      <menus.MenuItem on.click={Server.people.withdraw(person.id)}>{say(:withdraw)}</menus.MenuItem>
    }
  </menus.Menu>
}

// This stays until it's dismissed, since the list no longer has those addresses.
fn tell_of_withdrawn(emails: [Text]) {
  if emails.is_empty() { return }
  toasts.show(say(:withdrawn(emails.size, emails.join(", "))), kind: :warning, duration: 0s)
}

view InviteDialog(is_admin: Bool, on.close) {
  <dialog.Dialog aria-label={say(:invite_someone)} on.close={on.close()}>
    <form
      on.submit={
        await Server.people.invite(form)
        toasts.show(say(:sent), kind: :success)
        on.close()
      }
    >
      <h2>{say(:invite_someone)}</h2>
      <Field label={say(:their_name)} name="name" required autocomplete="off"/>
      <Field label={say(:their_email)} name="email" type="email" required autocomplete="off"/>
      <label>
        {say(:their_role)}
        <select name="role">
          for role in Role.all if is_admin or role is :listener key role {
            <option value={role}>{role_label(role)}</option>
          }
        </select>
      </label>
      if is_admin { <small class="muted">{say(:admin_warning)}</small> }
      <footer>
        <button type="button" on.click={on.close()}>{say(:cancel)}</button>
        <button class="primary">{say(:invite)}</button>
      </footer>
    </form>
  </dialog.Dialog>
}
