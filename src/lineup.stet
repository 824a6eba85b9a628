// The line-up is the list for the next week. Its songs stay on it when a week opens, since a song
// has to be asked about again and again before it can be seen to wear out.
import calls
import server/backend { Staff, Tx }
import ../share/limits { max_songs_a_week }
import ./access
import ./rests
import ./songs
import ./state { SongName, State }

export mutation set_listed(staff: Staff, edit db: State, song_id: Text, is_listed: Bool) {
  _ = access.song(db, staff, song_id)
  if is_listed { add(edit db, song_id) } else { db.lineup.remove(song_id) }
}

export mutation add_new_song(_: Staff, edit db: State, edit tx: Tx, name: SongName) {
  id = songs.create(edit db, edit tx, name)
  add(edit db, id)
}

pub fn add(edit db: State, song_id: Str) {
  if db.lineup.has(song_id) { return }
  check_place_allows(db, song_id)
  if db.lineup.size() >= max_songs_a_week { fail too_full() }
  db.lineup.insert(song_id, ())
}

// Call this just after a week opens. The songs that don't fit wait for the next opening.
pub fn add_due_songs(edit db: State) {
  // Only due songs join, and none waits while there's room.
  claim every id: Text {
    is_due = rests.rest_of(old db, id)?.stage == :due
    if db.lineup.row(id) is none {
      (old db).lineup.row(id) is none and (not is_due or db.lineup.count_in(:all) >= 40)
    } else {
      (old db).lineup.row(id) is not none or is_due
    }
  }

  due = rests.due_songs(db)
  for at, song_id in due {
    invariant every id: Text {
      if db.lineup.row(id) is none {
        (old db).lineup.row(id) is none
          and (not due[..at].has(id) or db.lineup.count_in(:all) >= 40)
      } else {
        (old db).lineup.row(id) is not none or due.has(id)
      }
    }

    if db.lineup.size() < max_songs_a_week { db.lineup.put(song_id, ()) }
  }
}

// This repeats the conditions of `State.may_list` on purpose, to give each its reason. The claim
// checks one against the other, so don't merge the two.
fn check_place_allows(db: State, song_id: Str) {
  claim succeeds == db.may_list(song_id, db.next_week())

  last = db.last_decision(song_id) else return
  if last.place is :dropped {
    fail calls.invalid("That song has been dropped. Give it another place before you add it.")
  }

  if last.return_week() is some(week) and db.next_week() < week {
    fail calls.invalid(`That song is resting. It can return in week {week}.`)
      .with_value("week", "{week}")
  }
}

pub fn too_full() -> calls.CallError {
  calls.invalid(`The line-up is full at {count} songs. Take one off first.`)
    .with_value("count", "{max_songs_a_week}")
}
