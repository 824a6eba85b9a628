// One song's totals in every closed week, and its decisions, for programmers.
import server/backend { Staff }
import ../share/answers { Tally }
import ../share/shifts { Comparison }
import ./access
import ./decisions { PastDecision, Standing }
import ./songs { LibrarySong }
import ./state { SongName, State }
import ./weeks { WeekDates }

// `asked_as` is none if that week had the song's present name.
pub data SongWeek { dates: WeekDates, asked_as: SongName?, tally: Tally, comparison: Comparison? }

// The weeks and the decisions go from the oldest.
pub data SongHistory {
  song: LibrarySong,
  weeks: List<SongWeek>,
  standing: Standing,
  decisions: List<PastDecision>,
  can_undo: Bool,
}

export query get(staff: Staff, db: State, id: Text) -> SongHistory {
  // It has the song's saved results, and no others, from the oldest.
  claim succeeds == (db.songs.row(id) is not none)
  claim if succeeds {
    (every shown in result.weeks {
      db.results.row((id, shown.dates.number)) is some(saved)
        and saved.tally == shown.tally
        and saved.comparison == shown.comparison
    })
      and (every number: Int {
        db.results.row((id, number)) is none
          or any shown in result.weeks { shown.dates.number == number }
      })
      and every i in 1..result.weeks.size {
        result.weeks[i - 1].dates.number < result.weeks[i].dates.number
      }
  }

  song = access.song(db, staff, id)
  rows = db.results.all().under(id).to_list()
  prove every row in rows { row.0.0 == id }
  prove every i in 1..rows.size { rows[i - 1].0 < rows[i].0 }
  prove every i in 1..rows.size { rows[i - 1].0.1 < rows[i].0.1 }
  song_weeks = rows.map(((key, result)) => {
    number = key.1
    week = db.weeks.get(number) else panic("a week is never removed")
    SongWeek {
      dates: weeks.dates_of(number, week),
      asked_as: song.other_name_in(number, song.name()),
      tally: result.tally,
      comparison: result.comparison,
    }
  })

  prove every i in 0..rows.size { song_weeks[i].dates.number == rows[i].0.1 }
  SongHistory {
    song: songs.describe(db, id, song),
    weeks: song_weeks,
    standing: decisions.standing(db, id),
    decisions: decisions.history(db, id),
    can_undo: db.can_undo(id),
  }
}
