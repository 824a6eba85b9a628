// Proves that the replies keep answers private. Nothing calls this code. Each claim's function
// makes a call on the real rows, makes it again with the hidden ones replaced, and compares the
// replies. Add one for each new query. Until then only the tests in access.tests cover it.
import server/backend { Now, Staff, Tx, User }
import server/private_rows { Private }
import server/store
import ../share/answers { Answer }
import ./access
import ./account
import ./answering
import ./own_history
import ./planning
import ./playlist
import ./reminders
import ./results
import ./song_history
import ./songs
import ./state { Ballot, BallotKey, Decision, Result, State }

pub type Ballots = store.Table<BallotKey, Private<Ballot>>

// A refusal could give an answer away too.
type Outcome<T, E> = replied(T) | refused(E)

fn outcome<T, E>(call: fn() -> T fails E) -> Outcome<T, E> {
  :replied(call() catch refusal { return :refused(refusal) })
}

// ## Listeners
// What they're sent doesn't depend on anyone else's ballot, or on any result, decision or undo.

// What the tables that are hidden from a listener might have held instead.
pub data Hidden {
  ballots: Ballots,
  results: store.Table<(Text, Int), Result>,
  decisions: store.Table<Text, List<Decision>>,
  undos: store.Table<Text, List<Int>>,
}

fn Hidden.put_in(self, db: State) -> State {
  var other = copy db
  other.ballots = copy @ballots
  other.results = copy @results
  other.decisions = copy @decisions
  other.undos = copy @undos
  other
}

spec fn have_same_ballots_of(user: User, db: State, other: State) -> Bool {
  every week: Int {
    identical(db.ballots.row((week, user.id)), other.ballots.row((week, user.id)))
  }
}

pub fn the_questions_hide_others(db: State, hidden: Hidden, user: User) -> ProofOnly<Bool>
    fails nothing {
  claim result

  other = hidden.put_in(db)
  reply = outcome(() => answering.latest(user, db))
  other_reply = outcome(() => answering.latest(user, other))
  proof_only(if have_same_ballots_of(user, db, other) { identical(reply, other_reply) })
}

pub fn the_history_hides_others(db: State, hidden: Hidden, user: User) -> ProofOnly<Bool>
    fails nothing {
  claim result

  other = hidden.put_in(db)
  reply = outcome(() => own_history.trails(user, db))
  other_reply = outcome(() => own_history.trails(user, other))
  proof_only(if have_same_ballots_of(user, db, other) { identical(reply, other_reply) })
}

pub fn the_account_hides_all(db: State, hidden: Hidden, user: User) -> ProofOnly<Bool>
    fails nothing {
  claim result

  other = hidden.put_in(db)
  reply = outcome(() => (account.me(user, db), reminders.is_wanted(user, db)))
  other_reply = outcome(() => (account.me(user, other), reminders.is_wanted(user, other)))
  proof_only(identical(reply, other_reply))
}

pub fn an_excerpt_hides_all(db: State, hidden: Hidden, user: User, song_id: Text) -> ProofOnly<Bool>
    fails nothing {
  claim result

  other = hidden.put_in(db)
  reply = outcome(() => access.song_to_play(db, user, song_id))
  other_reply = outcome(() => access.song_to_play(other, user, song_id))
  proof_only(identical(reply, other_reply))
}

// Nor can answering copy anything that's hidden into the listener's own ballot.
pub fn answering_hides_others(
  db: State,
  hidden: Hidden,
  user: User,
  tx: Tx,
  song_id: Text,
  number: Int,
  answer: Answer?,
) -> ProofOnly<Bool> fails nothing {
  claim result

  other = hidden.put_in(db)
  var after = copy db, other_after = copy other, first_tx = copy tx, other_tx = copy tx

  // allow(lost-edit): each run has a copy of its own, which is only compared
  reply = outcome(() => answering.set(user, edit after, edit first_tx, song_id, number, answer))

  // allow(lost-edit): so does this one
  other_reply =
    outcome(() => answering.set(user, edit other_after, edit other_tx, song_id, number, answer))
  proof_only(
    if have_same_ballots_of(user, db, other) {
      identical(reply, other_reply) and have_same_ballots_of(user, after, other_after)
    }
  )
}

// ## Programmers
// They're sent the saved results. Beyond those, they only learn how many ballots a week has.

fn with_ballots(db: State, ballots: Ballots) -> State {
  var other = copy db
  other.ballots = copy ballots
  other
}

spec fn have_same_turnout(db: State, other: State) -> Bool {
  every week: Int {
    db.ballots.count_in(:under(week)) == other.ballots.count_in(:under(week))
  }
}

pub fn the_planning_hides_ballots(
  db: State,
  ballots: Ballots,
  staff: Staff,
  now: Now,
) -> ProofOnly<Bool> fails nothing {
  claim result

  other = with_ballots(db, ballots)
  reply = outcome(() => planning.overview(staff, db, now))
  other_reply = outcome(() => planning.overview(staff, other, now))
  prove if reply is :replied(shown) and other_reply is :replied(other_shown) {
    identical(shown.open_week?.titles, other_shown.open_week?.titles)
  }

  proof_only(if have_same_turnout(db, other) { identical(reply, other_reply) })
}

pub fn a_report_hides_ballots(
  db: State,
  ballots: Ballots,
  staff: Staff,
  number: Int?,
) -> ProofOnly<Bool> fails nothing {
  claim result

  other = with_ballots(db, ballots)
  reply = outcome(() => results.report(staff, db, number))
  other_reply = outcome(() => results.report(staff, other, number))
  proof_only(if have_same_turnout(db, other) { identical(reply, other_reply) })
}

pub fn a_song_hides_ballots(db: State, ballots: Ballots, staff: Staff, id: Text) -> ProofOnly<Bool>
    fails nothing {
  claim result

  other = with_ballots(db, ballots)
  reply = outcome(() => song_history.get(staff, db, id))
  other_reply = outcome(() => song_history.get(staff, other, id))
  proof_only(identical(reply, other_reply))
}

pub fn the_library_hides_ballots(db: State, ballots: Ballots, staff: Staff) -> ProofOnly<Bool>
    fails nothing {
  claim result

  other = with_ballots(db, ballots)
  reply = outcome(() => songs.library(staff, db))
  other_reply = outcome(() => songs.library(staff, other))
  proof_only(identical(reply, other_reply))
}

pub fn the_playlist_hides_ballots(db: State, ballots: Ballots, staff: Staff) -> ProofOnly<Bool>
    fails nothing {
  claim result

  other = with_ballots(db, ballots)
  reply = outcome(() => playlist.get(staff, db))
  other_reply = outcome(() => playlist.get(staff, other))
  proof_only(identical(reply, other_reply))
}
