// The steps from a week's ballots, through the maps that closing.stet makes, to its results.
part of closing

spec fn is_after_every_result(db: State, week: Int) -> Bool {
  every key: (Text, Int) { db.results.row(key) is none or key.1 < week }
}

spec fn are_ballots_of(db: State, week: Int, ballots: Ballots) -> Bool {
  every listener: Text { identical(ballots.get(listener), db.ballot(week, listener)) }
}

spec fn are_answers_of(db: State, week: Int, song_id: Text, answers: Map<Text, Answer>) -> Bool {
  every listener: Text { answers.get(listener) == db.said(week, listener, song_id) }
}

proof fn tally_is_true(
  db: State,
  song_id: Text,
  week: Int,
  answers: Map<Text, Answer>,
  tally: Tally,
) {
  require are_answers_of(db, week, song_id, answers)
  require every kind: Answer {
    tally.count(kind) == answers.values().count(answer => answer == kind)
  }

  claim db.is_true_tally(song_id, week, tally)

  prove every kind: Answer {
    tally.count(kind) == db.voters(week).count(id => db.said(week, id, song_id) == kind)
  } by {
    prove tally.count(kind) == answers.keys().count(id => db.said(week, id, song_id) == kind)
    state.same_count(answers.keys(), db.voters(week), id => db.said(week, id, song_id) == kind)
  }
}

proof fn shifts_are_true(
  db: State,
  song_id: Text,
  then: Int,
  now: Int,
  earlier: Map<Text, Answer>,
  later: Map<Text, Answer>,
) {
  require are_answers_of(db, then, song_id, earlier), are_answers_of(db, now, song_id, later)
  claim db.are_true_shifts(song_id, then, now, Shifts.between(earlier, later))

  prove every first: Answer {
    every second: Answer {
      Shifts.between(earlier, later).from(first).count(second) == db.voters(now)
        .count(id => db.said(then, id, song_id) == first and db.said(now, id, song_id) == second)
    }
  } by {
    shifts.follows_the_same_listeners(earlier, later, first, second)
    prove Shifts.between(earlier, later).from(first).count(second) == later.keys()
      .count(id => db.said(then, id, song_id) == first and db.said(now, id, song_id) == second)
    state.same_count(
      later.keys(),
      db.voters(now),
      id => db.said(then, id, song_id) == first and db.said(now, id, song_id) == second,
    )
  }
}
