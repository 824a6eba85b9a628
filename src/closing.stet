// Closing a week, at its deadline or before. This is the only time that the panel's ballots are
// read together, and only totals come out of it.
part closing_proofs

import server/jobs
import server/private_rows
import server/saved_state { Tx }
import server/store
import ../share/answers { Answer, Tally }
import ../share/shifts { Comparison, Shifts }
import ./state { Ballot, database, Result, State, Week }

// One week's ballots, by listener.
type Ballots = Map<Text, Ballot>

// Runs until the server stops. It may be late, as after a restart, so a week's deadline is also
// checked wherever it matters.
pub fn close_weeks_when_due() {
  jobs.when_due(database, db => db.weeks.times(it => it.closes), close_at_deadline)
}

// No programmer has asked for this, so it mustn't close a week early. If it panics, as it may when
// the clock is set back, it's tried again.
fn close_at_deadline(edit db: State, edit tx: Tx, number: Int) {
  week = db.weeks.get(number) else panic("a week is never removed")
  if tx.now < week.closes_at { panic("the week isn't due yet") }
  close(edit db, edit tx, number)
}

pub fn close(edit db: State, edit tx: Tx, number: Int) {
  week = db.weeks.get(number) else panic("a week is never removed")
  if week.is_closed { return }

  results = count(db, number, week.songs)
  save_results(edit db.results, number, results)
  db.weeks.put(number, Week { ..week, closes_at: min(week.closes_at, tx.now), is_closed: true })
}

fn save_results(
  edit saved: store.Table<(Text, Int), Result>,
  number: Int,
  results: Map<Text, Result>,
) {
  claim saved.has_same_origin(old saved)
  claim every key: (Text, Int) {
    if key.1 == number and results.get(key.0) is some(counted) {
      saved.row(key) == counted and (old saved).row(key) is none
    } else {
      identical(saved.row(key), (old saved).row(key))
    }
  }

  for song_id, counted in results {
    invariant saved.has_same_origin(old saved)
    invariant every key: (Text, Int) {
      if key.1 == number and results.get(key.0) is some(done) and not _rest.has(key.0) {
        saved.row(key) == done and (old saved).row(key) is none
      } else {
        identical(saved.row(key), (old saved).row(key))
      }
    }

    saved.insert((song_id, number), counted)
  }
}

// Gives each song's result, by its id.
fn count(db: State, number: Int, song_ids: [Text]) -> Map<Text, Result> {
  claim every song_id: Text { result.has(song_id) == song_ids.has(song_id) }
  claim if is_after_every_result(db, number) {
    every song_id, counted in result { db.is_true_result(song_id, number, counted) }
  }

  ballots = read_ballots(db, number)

  // Most songs are compared with the same week, so each earlier week is read only once.
  var earlier_ballots = Map<Int, Ballots>(), results = Map<Text, Result>()
  for song_id in song_ids {
    invariant every week, earlier in earlier_ballots { are_ballots_of(db, week, earlier) }
    invariant if is_after_every_result(db, number) {
      every id, counted in results { db.is_true_result(id, number, counted) }
    }

    answers = answers_for(song_id, ballots)
    var result = Result { tally: Tally.of(answers.values()) }
    proof tally_is_true(db, song_id, number, answers, result.tally)
    if db.latest_result(song_id) is some((week, _)) {
      if not earlier_ballots.has(week) { earlier_ballots[week] = read_ballots(db, week) }
      earlier_answers = answers_for(song_id, earlier_ballots[week])
      shifts = Shifts.between(earlier_answers, answers)
      proof shifts_are_true(db, song_id, week, number, earlier_answers, answers)
      result.comparison = Comparison { week, shifts }
    }

    results[song_id] = result
  }

  results
}

fn read_ballots(db: State, week: Int) -> Ballots {
  claim are_ballots_of(db, week, result)

  var ballots = Ballots()
  for row in db.ballots.all().under(week) {
    invariant every listener: Text {
      if _rest.rows_left().get((week, listener)) is none {
        identical(ballots.get(listener), db.ballot(week, listener))
      }
    }

    stored = row.value()
    ballot = stored.read(private_rows.read_as(stored.owner)) else panic("its owner can read it")
    ballots[row.key().1] = ballot
  }

  ballots
}

// Gives the answers by listener. Someone who skipped the song isn't among those answering it.
fn answers_for(song_id: Str, ballots: Ballots) -> Map<Text, Answer> {
  claim every listener: Text {
    result.get(listener) == ballots.get(listener)?.answers.get(song_id)
  }

  var answers = Map<Text, Answer>()
  for listener, ballot in ballots {
    if ballot.answers.get(song_id) is some(answer) { answers[listener] = answer }
  }

  answers
}
