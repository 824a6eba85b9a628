// A listener's own answers for the latest week.
import calls
import sha256
import server/backend { Tx, User }
import server/private_rows { Private }
import ../share/answers { Answer }
import ./access
import ./roles { Role }
import ./state { BallotKey, SongName, State }
import ./weeks { WeekDates }

pub data Question { key song_id: Text, name: SongName, excerpt_version: Int?, answer: Answer? }

pub data Questionnaire { dates: WeekDates, is_closed: Bool, questions: List<Question> }

// Gives none until the first week opens.
export query latest(user: User, db: State) -> Questionnaire? {
  // It asks about each of the latest week's songs, and shows the user's own answer to each.
  spec last = db.weeks.count_in(:all)
  claim succeeds and (result is none) == (db.weeks.row(last) is none)
  claim if succeeds and result is some(shown) and db.weeks.row(last) is some(week) {
    is_permutation(shown.questions.map(question => question.song_id), week.songs)
      and every question in shown.questions {
        question.answer == db.said(last, user.id, question.song_id)
      }
  }

  // An answer is given to a name and saved under an id, so those have to be the same song's.
  claim if succeeds and result is some(shown) {
    shown.dates.number == last
      and db.weeks.row(last)?.is_closed == shown.is_closed
      and every question in shown.questions {
        db.songs.row(question.song_id) is some(song) and question.name == song.name_in(last)
      }
  }

  number = db.latest_week()
  week = try db.weeks.get(number)
  ballot = access.own_ballot(db, user, number)
  var questions = week.songs.map(id => {
    song = db.listed_song(id)
    Question {
      song_id: id,
      name: song.name_in(number),
      excerpt_version: song.excerpt_version(),
      answer: ballot.answers.get(id),
    }
  })

  // People flag as a list goes on, so each gets an order of their own, and no song is always last.
  questions.sort_by(question => sha256.sha256("{number} {user.id} {question.song_id}"))
  Questionnaire { dates: weeks.dates_of(number, week), is_closed: week.is_closed, questions }
}

// An `answer` of none takes the listener's answer back. The page names the week, so that an answer
// from a screen that's out of date can't land in the next one.
export mutation set(
  user: User,
  edit db: State,
  edit tx: Tx,
  song_id: Text,
  number: Int,
  answer: Answer?,
) {
  // A listener's answer for a listed song is always accepted while the week is open.
  claim succeeds
    == (old tx.user_id != ""
      and old tx.role < Role.programmer.rank()
      and (old db).weeks.row(number) is some(week)
      and not week.is_closed
      and old tx.now < week.closes_at
      and week.songs.has(song_id))

  // It's saved just as it was given, and no other answer changes. The server passes the same person
  // as `user` and in `tx`.
  claim if succeeds and user.id == old tx.user_id {
    every key: BallotKey {
      every song: Text {
        is_this_one = key.0 == number and key.1 == user.id and song == song_id
        db.said(key.0, key.1, song)
          == if is_this_one { answer } else { (old db).said(key.0, key.1, song) }
      }
    }
  }

  access.check_on_panel(tx)
  week = db.weeks.get(number) else fail calls.not_found("There is no such week.")
  if not week.is_open_at(tx.now) {
    fail calls.invalid("This week has closed, so its answers are locked.")
  }

  if not week.songs.has(song_id) { fail calls.not_found("That song isn't on this week's list.") }

  var ballot = access.own_ballot(db, user, number)
  if answer is some(given) {
    ballot.answers[song_id] = given
  } else {
    _ = ballot.answers.swap_remove(song_id)
  }

  // Someone who has taken back every answer no longer counts as having taken part.
  if ballot.answers.is_empty() {
    db.ballots.remove((number, tx.user_id))
  } else {
    db.ballots.put((number, tx.user_id), Private(tx.user_id, ballot))
  }
}
