// Closing a week, at its deadline or before.
import server/jobs
import server/saved_state { Tx }
import ./state { database, State, Week }

// Runs until the server stops. It may be late, as after a restart, so a week's deadline is also
// checked wherever it matters.
pub fn close_weeks_when_due() {
  jobs.when_due(database, db => db.weeks.times(it => it.closes), close)
}

pub fn close(edit db: State, edit tx: Tx, number: Int) {
  week = db.weeks.get(number) else panic("a week is never removed")
  if week.is_closed { return }

  db.weeks.put(number, Week { ..week, closes_at: min(week.closes_at, tx.now), is_closed: true })
}
