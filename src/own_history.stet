// A listener's own answers in every week.
import server/backend { User }
import ../share/answers { Answer }
import ./access
import ./state { Ballot, SongName, State }

// `asked_as` is none if that week had the trail's name.
pub data PastAnswer { key week: Int, answer: Answer, asked_as: SongName? }

// The answers go from the oldest, and `name` is what the song was called for the last of them.
pub data SongTrail { key id: Text, name: SongName, answers: List<PastAnswer> }

export query trails(user: User, db: State) -> List<SongTrail> {
  ballots = List.filled_by(db.latest_week(), index => access.own_ballot(db, user, index + 1))
  answers_by_song(ballots).map((id, given) => {
    song = db.listed_song(id)
    (last_week, _) = given.last() else panic("a trail begins with an answer")
    name = song.name_in(last_week)
    answers = given.map(((week, answer)) => {
      PastAnswer { week, answer, asked_as: song.other_name_in(week, name) }
    })

    SongTrail { id, name, answers }
  })
}

// `ballots` has one for each week, from the first. Each answer comes back with its week's number.
fn answers_by_song(ballots: [Ballot]) -> Map<Text, List<(Int, Answer)>> {
  var by_song = Map<Text, List<(Int, Answer)>>()
  for index, ballot in ballots {
    for song_id, answer in ballot.answers {
      by_song.get_or_insert(song_id, []).push((index + 1, answer))
    }
  }

  by_song
}
