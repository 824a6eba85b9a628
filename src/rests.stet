// How far a resting song has got. Nothing about that is saved, since it follows from the song's
// last decision and the weeks that have opened.
import ./state { State }

pub type RestStage = sitting_out | due | retested

pub data Rest { return_week: Int, stage: RestStage }

// Gives none unless the song is resting.
pub fn rest_of(db: State, song_id: Str) -> Rest? {
  return_week = try db.last_decision(song_id)?.return_week()
  stage: RestStage = if db.next_week() < return_week {
    :sitting_out
  } else if db.weeks_asked(song_id).any(week => week >= return_week) {
    :retested
  } else {
    :due
  }

  Rest { return_week, stage }
}

// The ids of the songs that are due for a retest, with the earliest return week first. Ids sort in
// the order that songs entered the library, which settles a tie.
pub fn due_songs(db: State) -> List<Text> {
  var due = List<(Int, Text)>()
  for id in db.decisions.all().keys() {
    if rest_of(db, id) is some(rest) and rest.stage is :due { due.push((rest.return_week, id)) }
  }

  due.sorted().map(((_, id)) => id)
}
