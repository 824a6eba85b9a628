import server/private_rows { Private }
import server/saved_state

// One answer in a generated history. A later one for the same week, listener and song replaces it.
data Given { week: WeekNumber, listener: Few, song: Few, answer: Answer }

type WeekNumber = Int where 1 <= it <= 3
type Few = Int where 0 <= it <= 2

const song_ids: List<Text> = ["0", "1", "2"]

fn said(history: [Given], week: Int, listener: Int, song: Int) -> Answer? {
  history.last_where(it => (it.week, it.listener, it.song) == (week, listener, song))?.answer
}

fn play_out(history: [Given]) -> State {
  var db = State {}, tx = saved_state.fake_tx("", Moment.epoch())
  for week in 1..=3 {
    db.weeks.insert(week, Week { songs: song_ids, opened_at: tx.now, closes_at: tx.now })
    for listener in 0..=2 {
      var ballot = Ballot {}
      for song in 0..=2 {
        if said(history, week, listener, song) is some(answer) { ballot.answers["{song}"] = answer }
      }

      db.ballots.insert((week, "{listener}"), Private("{listener}", ballot))
    }

    close(edit db, edit tx, week)
  }

  db
}

test "the saved totals and shifts are those that counting by hand gives" (history: List<Given>) {
  (db, listeners) = (play_out(history), [0, 1, 2])
  for song in 0..=2 {
    var last_answered: Int? = none
    for week in 1..=3 {
      result = db.results.get(("{song}", week)) else panic("every song is counted")
      expect result.comparison?.week == last_answered
      for now in Answer.all {
        saying = listeners.filter(listener => said(history, week, listener, song) == now)
        expect result.tally.count(now) == saying.size
        comparison = result.comparison else continue
        for then in Answer.all {
          expect comparison.shifts.from(then).count(now)
            == saying.count(listener => said(history, comparison.week, listener, song) == then)
        }
      }

      if history.any(it => it.week == week and it.song == song) { last_answered = week }
    }
  }
}
