// A listener's own answers in every week.
import server/backend { User }
import ../share/answers { Answer }
import ./access
import ./songs { SongName }
import ./state { State }

pub data PastAnswer { key week: Int, answer: Answer }

// The answers go from the oldest.
pub data SongTrail { key id: Text, name: SongName, answers: List<PastAnswer> }

export query trails(user: User, db: State) -> List<SongTrail> {
  var by_song = Map<Text, List<PastAnswer>>()
  for week in 1..=db.latest_week() {
    for song_id, answer in access.own_ballot(db, user, week).answers {
      by_song.get_or_insert(song_id, []).push(PastAnswer { week, answer })
    }
  }

  by_song.map((id, answers) => SongTrail { id, name: songs.name_of(db.listed_song(id)), answers })
}
