// The line-up is the list for the next week. It stays as it is when a week opens, since a song has
// to be asked about again and again before it can be seen to wear out.
import calls
import server/backend { Staff }
import ../share/limits { max_songs_a_week }
import ./access
import ./state { State }

export mutation set_listed(staff: Staff, edit db: State, song_id: Text, is_listed: Bool) {
  _ = access.song(db, staff, song_id)
  if is_listed { add(edit db, song_id) } else { db.lineup.remove(song_id) }
}

pub fn add(edit db: State, song_id: Str) {
  if db.lineup.has(song_id) { return }
  if db.lineup.size() >= max_songs_a_week {
    fail calls.invalid(`The line-up is full at {count} songs. Take one off first.`)
      .with_value("count", "{max_songs_a_week}")
  }

  db.lineup.insert(song_id, ())
}
