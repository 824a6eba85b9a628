// How the saved rows agree with one another. A new server starts out consistent, and rules.stet has
// `stet prove` show that no change can spoil that. None of this ever runs.
part of state

pub spec fn State.is_consistent(self) -> Bool {
  @lists_are_in_the_library() and @ballots_fit_their_weeks()
}

pub proof fn a_new_server_is_consistent() { claim State {}.is_consistent() }

spec fn State.lists_are_in_the_library(self) -> Bool {
  (every id: Text {
    if @lineup.row(id) is not none { @songs.row(id) is not none }
  })
    and every number: Int {
      if @weeks.row(number) is some(week) {
        every id in week.songs { @songs.row(id) is not none }
      }
    }
}

// A ballot is saved under its owner's id, and only has answers for its week's songs.
spec fn State.ballots_fit_their_weeks(self) -> Bool {
  every key: BallotKey {
    if @ballots.row(key) is some(stored) {
      stored.owner == key.1
        and @weeks.row(key.0) is some(week)
        and stored.read(private_rows.read_as(stored.owner)) is some(ballot)
        and every song_id, _ in ballot.answers { week.songs.has(song_id) }
    }
  }
}
