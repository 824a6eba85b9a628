// How the saved rows agree with one another. A new server starts out consistent, and rules.stet has
// `stet prove` show that no change can spoil that. None of this ever runs.
part of state

pub spec fn State.is_consistent(self) -> Bool {
  @weeks_are_in_order()
    and @lists_are_in_the_library()
    and @decisions_are_on_songs()
    and @undos_are_of_decisions()
    and @lineup_may_open()
    and @former_names_are_past()
    and @ballots_fit_their_weeks()
    and @closed_weeks_have_their_results()
}

pub proof fn a_new_server_is_consistent() { claim State {}.is_consistent() }

// Weeks are numbered from 1 with no gaps, and only the latest can be open.
spec fn State.weeks_are_in_order(self) -> Bool {
  latest = @weeks.count_in(:all)
  every number: Int {
    (@weeks.row(number) is not none) == (1 <= number <= latest)
      and (number == latest or @weeks.row(number)?.is_closed != false)
  }
}

spec fn State.lists_are_in_the_library(self) -> Bool {
  (every id: Text {
    if @lineup.row(id) is not none { @songs.row(id) is not none }
  })
    and every number: Int {
      if @weeks.row(number) is some(week) {
        every id in week.songs { @songs.row(id) is not none }
      }
    }
}

spec fn State.decisions_are_on_songs(self) -> Bool {
  every id: Text {
    if @decisions.row(id) is not none { @songs.row(id) is not none }
  }
}

// So a new decision is never taken for an undone one.
spec fn State.undos_are_of_decisions(self) -> Bool {
  every id: Text {
    every number in @undos_on(id) { 1 <= number <= @decisions_on(id).size }
  }
}

// No song in the line-up is dropped, or would be sitting out its rest in the next week.
spec fn State.lineup_may_open(self) -> Bool {
  every id: Text {
    if @lineup.row(id) is not none and @last_decision(id) is some(last) {
      last.place != :dropped
        and if last.rest_weeks is some(length) {
          last.next_week + length <= @weeks.count_in(:all) + 1
        }
    }
  }
}

// So the next week asks about each song by its present name.
spec fn State.former_names_are_past(self) -> Bool {
  every id: Text {
    if @songs.row(id) is some(song) {
      every former in song.former_names { former.last_week <= @weeks.count_in(:all) }
    }
  }
}

// A ballot is saved under its owner's id, and only has answers for its week's songs.
spec fn State.ballots_fit_their_weeks(self) -> Bool {
  every key: BallotKey {
    if @ballots.row(key) is some(stored) {
      stored.owner == key.1
        and @weeks.row(key.0) is some(week)
        and stored.read(private_rows.read_as(stored.owner)) is some(ballot)
        and every song_id, _ in ballot.answers { week.songs.has(song_id) }
    }
  }
}

// There's a result for each song of each closed week, and for nothing else.
spec fn State.closed_weeks_have_their_results(self) -> Bool {
  every key: (Text, Int) {
    (@results.row(key) is not none)
      == (@weeks.row(key.1) is some(week) and week.is_closed and week.songs.has(key.0))
  }
}
