// A song's excerpt. People know far more tunes than titles, so without one a song that they hear
// every day could be counted as unknown.
import calls
import server/backend { After, Request, Staff, Tx }
import server/backend_uploads { SavedFile }
import server/http
import ../share/limits { max_excerpt_bytes }
import ./access
import ./state { database, Song, State }

data NewExcerpt { song_id: Text, sound: calls.Upload<max_excerpt_bytes> }

NewExcerpt is backend_uploads.Change {
  fn save(self, staff: Staff, edit db: State, edit _tx: Tx, file: SavedFile) {
    song = access.song(db, staff, @song_id)
    if not file.is_recording() { fail calls.invalid("Choose a sound file, such as an MP3.") }
    db.songs.put(@song_id, Song { ..song, excerpt: file, upload_count: song.upload_count + 1 })
  }
}

export mutation set(
  _: Staff,
  song_id: Text,
  sound: calls.Upload<max_excerpt_bytes>,
) -> After<NewExcerpt, ()> {
  run in background

  After(NewExcerpt { song_id, sound })
}

export mutation remove(staff: Staff, edit db: State, song_id: Text) {
  song = access.song(db, staff, song_id)
  db.songs.put(song_id, Song { ..song, excerpt: none })
}

pub fn send(caller: http.SignedIn<Text>, edit out: http.Stream, request: Request, id: Str) {
  folder = database.upload_folder()
  backend_uploads.send(request, caller, database.state(), folder, edit out, (db, user) => {
    access.song_to_play(db, user, id).excerpt else fail calls.not_found()
  })
}
