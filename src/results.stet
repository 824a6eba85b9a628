// The totals of closed weeks, for programmers. Nothing here reads a ballot.
import calls
import server/backend { Staff }
import ../share/answers { Tally }
import ../share/shifts { Comparison }
import ./state { SongName, State }
import ./weeks { WeekDates }

pub data SongResult { key id: Text, name: SongName, tally: Tally, comparison: Comparison? }

pub data Report { dates: WeekDates, turnout: Int, songs: List<SongResult>, last_closed: Int }

// With no `number` this gives the last week that closed, or none if there isn't one yet.
export query report(_: Staff, db: State, number: Int?) -> Report? {
  // Any closed week can be asked for, and an open one can't.
  claim if number is some(asked) {
    succeeds == (db.weeks.row(asked)?.is_closed == true)
      and (fails or result?.dates.number == asked)
  }

  claim if number is none and db.is_consistent() {
    succeeds and every other: Int {
      if db.weeks.row(other)?.is_closed == true {
        result is some(last) and other <= last.dates.number
      }
    }
  }

  claim if succeeds and result is some(shown) { is_true_report(db, shown) }

  if number is none and last_closed(db) == 0 { return none }
  report_for(db, number else last_closed(db))
}

// It has each song of a closed week, with the name and the saved result that it had in that week.
spec fn is_true_report(db: State, shown: Report) -> Bool {
  number = shown.dates.number
  db.weeks.row(number) is some(week)
    and week.is_closed
    and shown.turnout == db.ballots.count_in(:under(number))
    and shown.songs.map(song => song.id) == week.songs
    and every song in shown.songs {
      db.results.row((song.id, number)) is some(saved)
        and saved.tally == song.tally
        and saved.comparison == song.comparison
        and db.songs.row(song.id) is some(listed)
        and song.name == listed.name_in(number)
    }
}

fn report_for(db: State, number: Int) -> Report {
  week = db.weeks.get(number) else fail calls.not_found("There is no such week.")
  if not week.is_closed {
    fail calls.not_found("That week's results come when it closes.")
  }

  song_results = week.songs.map(id => {
    result = db.results.get((id, number)) else panic("closing a week counts each of its songs")
    name = db.listed_song(id).name_in(number)
    SongResult { id, name, tally: result.tally, comparison: result.comparison }
  })

  Report {
    dates: weeks.dates_of(number, week),
    turnout: db.turnout(number),
    songs: song_results,
    last_closed: last_closed(db),
  }
}

fn last_closed(db: State) -> Int {
  latest = db.latest_week()
  if db.weeks.get(latest)?.is_closed == false { latest - 1 } else { latest }
}
