// The totals of closed weeks, for programmers. Nothing here reads a ballot.
import calls
import server/backend { Staff }
import ../share/answers { Tally }
import ../share/shifts { Comparison }
import ./songs { SongName }
import ./state { State }
import ./weeks { WeekDates }

pub data SongResult { key id: Text, name: SongName, tally: Tally, comparison: Comparison? }

pub data Report { dates: WeekDates, turnout: Int, songs: List<SongResult>, last_closed: Int }

// With no `number` this gives the last week that closed, or none if there isn't one yet.
export query report(_: Staff, db: State, number: Int?) -> Report? {
  if number is none and last_closed(db) == 0 { return none }
  report_for(db, number else last_closed(db))
}

fn report_for(db: State, number: Int) -> Report {
  week = db.weeks.get(number) else fail calls.not_found("There is no such week.")
  if not week.is_closed {
    fail calls.not_found("That week's results come when it closes.")
  }

  song_results = week.songs.map(id => {
    result = db.results.get((id, number)) else panic("closing a week counts each of its songs")
    name = songs.name_of(db.listed_song(id))
    SongResult { id, name, tally: result.tally, comparison: result.comparison }
  })

  Report {
    dates: weeks.dates_of(number, week),
    turnout: db.turnout(number),
    songs: song_results,
    last_closed: last_closed(db),
  }
}

fn last_closed(db: State) -> Int {
  latest = db.latest_week()
  if db.weeks.get(latest)?.is_closed == false { latest - 1 } else { latest }
}
