// A listener's own answers for the latest week.
import calls
import sha256
import server/backend { Tx, User }
import server/private_rows { Private }
import ../share/answers { Answer }
import ./access
import ./songs { SongName }
import ./state { State }
import ./weeks { WeekDates }

pub data Question { key song_id: Text, name: SongName, has_excerpt: Bool, answer: Answer? }

pub data Questionnaire { dates: WeekDates, is_closed: Bool, questions: List<Question> }

// Gives none until the first week opens.
export query latest(user: User, db: State) -> Questionnaire? {
  number = db.latest_week()
  week = try db.weeks.get(number)
  ballot = access.own_ballot(db, user, number)
  var questions = week.songs.map(id => {
    song = db.listed_song(id)
    Question {
      song_id: id,
      name: songs.name_of(song),
      has_excerpt: song.excerpt is not none,
      answer: ballot.answers.get(id),
    }
  })

  // People flag as a list goes on, so each gets an order of their own, and no song is always last.
  questions.sort_by(question => sha256.sha256("{number} {user.id} {question.song_id}"))
  Questionnaire { dates: weeks.dates_of(number, week), is_closed: week.is_closed, questions }
}

// An `answer` of none takes the listener's answer back. The page names the week, so that an answer
// from a screen that's out of date can't land in the next one.
export mutation set(
  user: User,
  edit db: State,
  edit tx: Tx,
  song_id: Text,
  number: Int,
  answer: Answer?,
) {
  access.check_on_panel(tx)
  week = db.weeks.get(number) else fail calls.not_found("There is no such week.")
  if not week.is_open_at(tx.now) {
    fail calls.invalid("This week has closed, so its answers are locked.")
  }

  if not week.songs.has(song_id) { fail calls.not_found("That song isn't on this week's list.") }

  var ballot = access.own_ballot(db, user, number)
  if answer is some(given) {
    ballot.answers[song_id] = given
  } else {
    _ = ballot.answers.swap_remove(song_id)
  }

  // Someone who has taken back every answer no longer counts as having taken part.
  if ballot.answers.is_empty() {
    db.ballots.remove((number, tx.user_id))
  } else {
    db.ballots.put((number, tx.user_id), Private(tx.user_id, ballot))
  }
}
