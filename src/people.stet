// What staff and admins do to other people's accounts. Each can change those of a lower rank, and
// admins can also demote or disable each other. Nobody can change their own, so an admin is always
// left.
//
// Nothing here sets a password or an address, since whoever can do that can sign in as anyone, and
// read what's private to them. People choose their own passwords, by a link that's mailed to them.
import calls
import server/backend { After, Staff, Tx }
import server/members
import server/password_reset
import ./account
import ./account { UserName }
import ./account_mail
import ./roles
import ./roles { Role }
import ./state { database, State }

// If the role went to whoever joined first, a stranger could take over a new server. If no admin
// can sign in, a new ADMIN_EMAIL adds another, who can then disable the old ones.
pub fn add_first_admin() {
  members.add_admin_from_env_with(
    "ADMIN_EMAIL",
    "ADMIN_PASSWORD",
    database,
    Role.admin.rank(),
    (draft, admin) => { draft.state.names.insert(admin.id, "Admin") },
  )
}

pub data Person {
  key id: Text,
  name: Text,
  email: Text,
  role: Role,
  is_invited: Bool,
  is_disabled: Bool,
  may_change: Bool,
}

export query list(staff: Staff) -> List<Person> {
  database.members().list().items.map(member => Person {
    id: member.id,
    name: account.name_of(database.state(), member.id),
    email: member.name,
    role: roles.with_rank(member.role),
    is_invited: member.invited,
    is_disabled: member.disabled,
    may_change: member.role < staff.role
      or (member.role == staff.role and staff.role >= Role.admin.rank() and member.id != staff.id),
  })
}

// How many listeners can sign in.
export query panel_size(_: Staff) -> Int {
  database.members().list().items.count(member => {
    roles.with_rank(member.role) is :listener and not member.invited and not member.disabled
  })
}

// Adds a member, and mails them a link. Until they've used it, inviting them again sends a new one.
// Checking the mail settings needs a port, which a transaction can't use. So this returns `After`,
// and Invitation's `save` is the transaction.
export mutation invite(_: Staff, name: UserName, email: Text, role: Role) -> After<Invitation, ()> {
  account_mail.check_can_send()
  After(Invitation { name, email, role })
}

data Invitation { name: UserName, email: Text, role: Role }

Invitation is backend.Change {
  fn save(self, staff: Staff, edit db: State, edit tx: Tx) {
    if @role is not :listener { roles.check_at_least(staff.role, :admin) }
    member = password_reset.invite(edit tx, @email, members.as_staff(staff), database)
    members.set_role(edit tx, member.id, @role.rank(), members.as_staff(staff), database)
    db.names.put(member.id, @name)
    db.old_invitations.remove(member.id)
  }
}

// Removes someone who hasn't accepted, which ends their link and frees their address.
export mutation withdraw(staff: Staff, edit db: State, edit tx: Tx, id: Text) {
  remove_invited(staff, edit db, edit tx, id)
}

fn remove_invited(staff: Staff, edit db: State, edit tx: Tx, id: Str) {
  members.withdraw_invitation(edit tx, id, members.as_staff(staff), database)
  db.names.remove(id)
  db.old_invitations.remove(id)
}

// Returns the addresses of any invitations that this withdrew.
export mutation set_role(
  staff: Staff,
  edit db: State,
  edit tx: Tx,
  id: Text,
  role: Role,
) -> List<Text> {
  roles.check_at_least(staff.role, :admin)
  if role is not :listener and tx.members.get(id)?.invited == true and db.old_invitations.has(id) {
    fail calls.invalid(
      "That invitation was open when an admin was disabled or demoted. To give that role, invite them again."
    )
  }

  loses_admin = is_joined_admin(tx, id) and role is not :admin
  members.set_role(edit tx, id, role.rank(), members.as_staff(staff), database)
  if loses_admin { withdraw_staff_invitations(staff, edit db, edit tx) } else { [] }
}

// For someone who has left. They're signed out and can't sign in, and their rows stay. Returns the
// addresses of any invitations that this withdrew.
export mutation set_disabled(
  staff: Staff,
  edit db: State,
  edit tx: Tx,
  id: Text,
  is_disabled: Bool,
) -> List<Text> {
  if not is_disabled {
    members.enable(edit tx, id, members.as_staff(staff), database)
    return []
  }

  members.disable(edit tx, id, members.as_staff(staff), database)
  if is_joined_admin(tx, id) { withdraw_staff_invitations(staff, edit db, edit tx) } else { [] }
}

fn is_joined_admin(tx: Tx, id: Str) -> Bool {
  tx.members.get(id) is some(member)
    and not member.invited
    and roles.with_rank(member.role) is :admin
}

// An admin can send an invitation to an address of their own, or raise the role of one that someone
// else sent. So when they go, no open invitation may give more than a listener's role.
fn withdraw_staff_invitations(staff: Staff, edit db: State, edit tx: Tx) -> List<Text> {
  var withdrawn = List<Text>()
  for member in tx.members.list().items.filter(member => member.invited) {
    if roles.with_rank(member.role) is :listener {
      db.old_invitations.put(member.id, ())
    } else {
      remove_invited(staff, edit db, edit tx, member.id)
      withdrawn.push(member.name)
    }
  }

  withdrawn
}
