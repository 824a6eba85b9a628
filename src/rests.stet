// How far a resting song has got. Nothing about that is saved, since it follows from the song's
// last decision and the weeks that have opened.
import ./state { State }

pub type RestStage = sitting_out | due | retested

pub data Rest { return_week: Int, stage: RestStage }

// Gives none unless the song is resting.
pub fn rest_of(db: State, song_id: Str) -> Rest? {
  claim result?.return_week == db.last_decision(song_id)?.return_week()
  claim if result is some(rest) {
    (rest.stage == :sitting_out) == (db.weeks.count_in(:all) + 1 < rest.return_week)
  }

  return_week = try db.last_decision(song_id)?.return_week()
  stage: RestStage = if db.next_week() < return_week {
    :sitting_out
  } else if db.weeks_asked(song_id).any(week => week >= return_week) {
    :retested
  } else {
    :due
  }

  Rest { return_week, stage }
}

// The ids of the songs that are due for a retest, with the earliest return week first. Ids sort in
// the order that songs entered the library, which settles a tie.
pub fn due_songs(db: State) -> List<Text> {
  claim every id: Text { result.has(id) == (rest_of(db, id)?.stage == :due) }

  due = db.decisions.all().keys().filter(id => rest_of(db, id)?.stage == :due)
  due.sorted_by(id => (rest_of(db, id)?.return_week else panic("a due song is resting"), id))
}
