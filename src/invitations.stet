// Invitations, and when one may give a role. Its link gives the role that its account has by the
// time it's used.
//
// An admin can send an invitation to an address of their own, or raise the role of one that someone
// else sent. So once an admin is disabled or demoted, no link that was open may make a programmer
// or an admin:
// 1. `after_admin_leaves` withdraws the invitations to those roles, and marks the listeners'.
// 2. `check_may_give` refuses to raise one that's marked.
// 3. Sending it again ends its old link, and so clears the mark.
import calls
import server/backend { Staff, Tx }
import server/members
import server/password_reset
import ./access
import ./roles { Role }
import ./state { database, State, UserName }

pub data Invitation { name: UserName, email: Text, role: Role }

pub Invitation is backend.Change {
  fn save(self, staff: Staff, edit db: State, edit tx: Tx) {
    access.check_may_invite(staff, @role)
    member = password_reset.invite(edit tx, @email, members.as_staff(staff), database)
    members.set_role(edit tx, member.id, @role.rank(), members.as_staff(staff), database)
    db.names.put(member.id, @name)
    db.invited_before_admin_left.remove(member.id)
  }
}

pub fn withdraw(staff: Staff, edit db: State, edit tx: Tx, id: Str) {
  members.withdraw_invitation(edit tx, id, members.as_staff(staff), database)
  db.names.remove(id)
  db.invited_before_admin_left.remove(id)
}

// Call this in the change that disables or demotes an admin who has joined. Returns the addresses
// of the invitations that it withdrew.
pub fn after_admin_leaves(staff: Staff, edit db: State, edit tx: Tx) -> List<Text> {
  var withdrawn = List<Text>()
  for member in tx.members.list().items.filter(member => member.invited) {
    if roles.with_rank(member.role) is :listener {
      db.invited_before_admin_left.put(member.id, ())
    } else {
      withdraw(staff, edit db, edit tx, member.id)
      withdrawn.push(member.name)
    }
  }

  withdrawn
}

// Call this before any account's role is changed.
pub fn check_may_give(db: State, tx: Tx, id: Str, role: Role) {
  if role is not :listener and has_link_from_before_admin_left(db, tx, id) {
    fail calls.invalid(
      "That invitation was open when an admin was disabled or demoted. To give that role, invite them again."
    )
  }
}

// Someone who has accepted has no link. Their mark stays, since it's a visitor who accepts, and the
// store's rules only let a programmer clear one.
fn has_link_from_before_admin_left(db: State, tx: Tx, id: Str) -> Bool {
  tx.members.get(id)?.invited == true and db.invited_before_admin_left.has(id)
}
