// A listener's own answers in every week.
import server/backend { User }
import ../share/answers { Answer }
import ./access
import ./state { Ballot, SongName, State }

pub data PastAnswer { key week: Int, answer: Answer }

// The answers go from the oldest, and `name` is what the song was called for the last of them.
pub data SongTrail { key id: Text, name: SongName, answers: List<PastAnswer> }

export query trails(user: User, db: State) -> List<SongTrail> {
  ballots = List.filled_by(db.latest_week(), index => access.own_ballot(db, user, index + 1))
  answers_by_song(ballots).map((id, answers) => {
    latest = answers.last() else panic("a trail begins with an answer")
    SongTrail { id, name: db.listed_song(id).name_in(latest.week), answers }
  })
}

// `ballots` has one for each week, from the first.
fn answers_by_song(ballots: [Ballot]) -> Map<Text, List<PastAnswer>> {
  var by_song = Map<Text, List<PastAnswer>>()
  for index, ballot in ballots {
    for song_id, answer in ballot.answers {
      by_song.get_or_insert(song_id, []).push(PastAnswer { week: index + 1, answer })
    }
  }

  by_song
}
