import random
import server/private_rows { Private }
import server/saved_state

// One answer in a generated history. A later one for the same week, listener and song replaces it.
data Given { week: WeekNumber, listener: Few, song: Few, answer: Answer }

type WeekNumber = Int where 1 <= it <= 3
type Few = Int where 0 <= it <= 2

const song_ids: List<Text> = ["0", "1", "2"]

fn said(history: [Given], week: Int, listener: Int, song: Int) -> Answer? {
  history.last_where(it => (it.week, it.listener, it.song) == (week, listener, song))?.answer
}

fn play_out(history: [Given]) -> State {
  var db = State {}, tx = saved_state.fake_tx("", Moment.epoch())
  for week in 1..=3 {
    db.weeks.insert(week, Week { songs: song_ids, opened_at: tx.now, closes_at: tx.now })
    for listener in 0..=2 {
      var ballot = Ballot {}
      for song in 0..=2 {
        if said(history, week, listener, song) is some(answer) { ballot.answers["{song}"] = answer }
      }

      db.ballots.insert((week, "{listener}"), Private("{listener}", ballot))
    }

    close(edit db, edit tx, week)
  }

  db
}

test "the saved totals and shifts are those that counting by hand gives" (history: List<Given>) {
  (db, listeners) = (play_out(history), [0, 1, 2])
  for song in 0..=2 {
    var last_answered: Int? = none
    for week in 1..=3 {
      result = db.results.get(("{song}", week)) else panic("every song is counted")
      expect result.comparison?.week == last_answered
      for now in Answer.all {
        saying = listeners.filter(listener => said(history, week, listener, song) == now)
        expect result.tally.count(now) == saying.size
        comparison = result.comparison else continue
        for then in Answer.all {
          expect comparison.shifts.from(then).count(now)
            == saying.count(listener => said(history, comparison.week, listener, song) == then)
        }
      }

      if history.any(it => it.week == week and it.song == song) { last_answered = week }
    }
  }
}

// ## At a real size
// The proofs take the store's word for its walks, so this runs them past week 9, with a panel and a
// list that both change.

// A week's number, a song's id and a listener's id.
type Answered = Map<(Int, Text, Text), Answer>

// Lists about half of the songs, and has each listener who turns up answer most of those.
fn hold_week(
  edit db: State,
  number: Int,
  songs: [Text],
  panel: [Text],
  edit answered: Answered,
  edit rng: random.Rng,
) {
  var tx = saved_state.fake_tx("", Moment.epoch())
  listed = songs.filter(_ => rng.below(2) == 0)
  ignored = listed.filter(_ => rng.below(5) == 0)
  db.weeks.insert(number, Week { songs: listed, opened_at: tx.now, closes_at: tx.now })
  for listener in panel {
    if rng.below(4) == 0 { continue }
    var ballot = Ballot {}
    for song in listed {
      if ignored.has(song) or rng.below(10) == 0 { continue }
      answer = Answer.all[rng.below(4)]
      ballot.answers[song] = answer
      answered[(number, song, listener)] = answer
    }

    db.ballots.insert((number, listener), Private(listener, ballot))
  }

  close(edit db, edit tx, number)
}

test "twelve weeks of 150 listeners and changing lists are counted as they would be by hand" {
  (songs, panel) = (List.filled_by(60, i => "song {i}"), List.filled_by(150, i => "{i}"))
  var db = State {}, answered = Answered(), last_answered = Map<Text, Int>()
  var rng = random.new(each(1, 2))
  for week in 1..=12 {
    hold_week(edit db, week, songs, panel, edit answered, edit rng)
    for song in songs {
      expect db.results.has((song, week)) == db.weeks.get(week)?.songs.has(song)
      result = db.results.get((song, week)) else continue
      expect result.comparison?.week == last_answered.get(song)
      for now in Answer.all {
        saying = panel.filter(listener => answered.get((week, song, listener)) == now)
        expect result.tally.count(now) == saying.size
        if not saying.is_empty() { last_answered[song] = week }
        comparison = result.comparison else continue
        for then in Answer.all {
          expect comparison.shifts.from(then).count(now)
            == saying.count(listener => answered.get((comparison.week, song, listener)) == then)
        }
      }
    }
  }
}

test "the server closes a week on the very stroke of its deadline" {
  deadline = Moment.epoch() + 1h
  var db = State {}, tx = saved_state.fake_tx("", deadline)
  db.weeks.insert(1, Week { songs: song_ids, opened_at: Moment.epoch(), closes_at: deadline })
  close_at_deadline(edit db, edit tx, 1)
  expect db.weeks.get(1)?.is_closed == true
}
