// How a programmer opens a week, moves its deadline, and closes it.
import calls { Edit, Seen }
import time
import server/backend { Staff, Tx }
import ../share/limits { max_days_ahead, max_songs_a_week }
import ./closing
import ./lineup
import ./paris
import ./reminders
import ./state { State, Week }

// A week's number, and its days in Paris.
pub data WeekDates { key number: Int, first_day: time.Date, last_day: time.Date }

pub fn dates_of(number: Int, week: Week) -> WeekDates {
  WeekDates { number, first_day: paris.day_of(week.opened_at), last_day: last_day_of(week) }
}

// A deadline at midnight belongs to the day that ends then.
fn last_day_of(week: Week) -> time.Date { paris.day_of(max(week.opened_at, week.closes_at - 1ms)) }

// Puts the line-up to the panel. `number` and the ids in `seen_songs` are what the programmer was
// shown, which may be out of date by now.
export mutation open(
  _: Staff,
  edit db: State,
  edit tx: Tx,
  number: Int,
  seen_songs: Seen<List<Text>>,
  last_day: time.Date,
) {
  // It opens the week that was named, and no other.
  claim if succeeds {
    (old db).weeks.row(number) is none
      and db.weeks.row(number)?.is_closed == false
      and db.weeks.differs_only_at((old db).weeks, number)
  }

  // The week starts with its songs' present names, and the store's rules keep them from then on.
  claim if succeeds and (old db).is_consistent() {
    every id: Text {
      if db.songs.row(id) is some(song) { song.name_in(number) == song.name() }
    }
  }

  // Songs may join the line-up for a retest, but no place changes.
  claim identical(db.decisions, (old db).decisions) and identical(db.undos, (old db).undos)

  latest = db.latest_week()
  if latest > 0 and db.weeks.get(latest)?.is_closed != true {
    fail calls.invalid("A week is already open. Close it before you open the next.")
  }

  if db.weeks.has(number) {
    fail calls.invalid(`Week {week} has already been opened and closed.`)
      .with_value("week", "{number}")
  }

  if number != latest + 1 { fail calls.invalid("Only the next week can be opened.") }

  songs = db.lineup.all().keys()
  seen_songs.check_unchanged(songs)
  if songs.is_empty() { fail calls.invalid("Put at least one song in the line-up.") }

  // The line-up may have been saved by a release that had a higher limit.
  if songs.size > max_songs_a_week { fail lineup.too_full() }

  closes_at = deadline(last_day, tx.now)
  db.weeks.insert(number, Week { songs, opened_at: tx.now, closes_at })
  lineup.add_due_songs(edit db)
  reminders.queue_all(db, edit tx)
}

export mutation set_last_day(
  _: Staff,
  edit db: State,
  edit tx: Tx,
  number: Int,
  change: Edit<time.Date>,
) -> time.Date {
  week = still_open(db, number, tx.now)
  last_day = change.over(last_day_of(week))
  db.weeks.put(number, Week { ..week, closes_at: deadline(last_day, tx.now) })
  last_day
}

export mutation close_now(_: Staff, edit db: State, edit tx: Tx, number: Int) {
  _ = still_open(db, number, tx.now)
  closing.close(edit db, edit tx, number)
}

fn still_open(db: State, number: Int, now: Moment) -> Week {
  week = db.weeks.get(number) else fail calls.not_found("There is no such week.")
  if not week.is_open_at(now) { fail calls.invalid("That week has already closed.") }
  week
}

fn deadline(last_day: time.Date, now: Moment) -> Moment {
  days_ahead = time.days_between(paris.day_of(now), last_day)
  if days_ahead < 0 { fail calls.invalid("That day has already passed in Paris.") }
  if days_ahead > max_days_ahead {
    fail calls.invalid("Choose a day within the next four weeks.")
  }

  paris.end_of(last_day)
}
