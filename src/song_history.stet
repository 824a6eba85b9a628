// One song's totals in every closed week, for programmers.
import server/backend { Staff }
import ../share/answers { Tally }
import ../share/shifts { Comparison }
import ./access
import ./songs { LibrarySong }
import ./state { State }
import ./weeks { WeekDates }

pub data SongWeek { dates: WeekDates, tally: Tally, comparison: Comparison? }

// The weeks go from the oldest.
pub data SongHistory { song: LibrarySong, weeks: List<SongWeek> }

export query get(staff: Staff, db: State, id: Text) -> SongHistory {
  song = songs.describe(db, id, access.song(db, staff, id))
  song_weeks = db.results.all().under(id).map(row => {
    (number, result) = (row.key().1, row.value())
    week = db.weeks.get(number) else panic("a week is never removed")
    SongWeek {
      dates: weeks.dates_of(number, week),
      tally: result.tally,
      comparison: result.comparison,
    }
  })

  SongHistory { song, weeks: song_weeks }
}
