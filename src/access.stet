// Who may see and do what. Queries and mutations get their rows from these functions, and don't
// test the user themselves. One that takes `Staff` can only be called for a programmer.
import calls
import server/backend { Staff, Tx, User }
import server/members { Member }
import server/private_rows { Private }
import ./roles { Role }
import ./state { Ballot, Song, State }

// ## Accounts

// Each can change those of a lower rank, and admins can also demote or disable each other. Nobody
// can change their own, so an admin is always left. This is what the page offers, and
// server/members refuses the rest, going by `members.as_staff` and the `top_role` in state.stet.
pub fn may_change(staff: Staff, member: Member) -> Bool {
  member.role < staff.role
    or (member.role == staff.role and is_admin(staff) and member.id != staff.id)
}

pub fn check_may_give_roles(staff: Staff) {
  if not is_admin(staff) { fail calls.forbidden("You aren't allowed to do that.") }
}

pub fn check_may_invite(staff: Staff, role: Role) {
  if role is not :listener { check_may_give_roles(staff) }
}

fn is_admin(staff: Staff) -> Bool { staff.role >= Role.admin.rank() }

// ## Songs

pub fn song(db: State, _programmer: Staff, id: Str) -> Song {
  db.songs.get(id) else fail calls.not_found("That song isn't in the library.")
}

// A song may be an unreleased one, so listeners can't hear it until it's been on a week's list.
pub fn song_to_play(db: State, user: User, id: Str) -> Song {
  if user.role < Role.programmer.rank() and db.times_asked(id) == 0 { fail calls.not_found() }
  db.songs.get(id) else fail calls.not_found()
}

// ## Answers

// Programmers have seen the results, and act on them, so their own answers would skew the advice.
// A visitor has a listener's rank, but no id.
pub fn check_on_panel(tx: Tx) {
  if tx.user_id == "" or tx.role >= Role.programmer.rank() {
    fail calls.forbidden("Only listeners answer. Programmers read the results.")
  }
}

// This is the only way for a query to look inside a ballot. It gives none for someone else's.
pub fn own(user: User, stored: Private<Ballot>) -> read Ballot? {
  from stored
  claim (result is not none) == (stored.owner == user.id)

  stored.read(private_rows.read_as(user.id))
}

// The user's answers in one week, which may be none at all.
pub fn own_ballot(db: State, user: User, week: Int) -> Ballot {
  stored = db.ballots.get((week, user.id)) else return Ballot {}
  own(user, stored) else panic("a ballot is saved under its owner's id")
}
