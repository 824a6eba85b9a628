// The station's library, which is every song that it has asked about or may ask about.
import calls { Edit, Seen }
import unicode
import server/backend { Staff, Tx }
import ./access
import ./state { Artist, Song, State, Title }

pub data SongName { title: Title, artist: Artist }

pub data LibrarySong { key id: Text, name: SongName, is_in_lineup: Bool }

pub fn name_of(song: Song) -> SongName { SongName { title: song.title, artist: song.artist } }

export query library(_: Staff, db: State) -> List<LibrarySong> {
  db.songs.all().map(row => LibrarySong {
    id: row.key(),
    name: name_of(row.value()),
    is_in_lineup: db.lineup.has(row.key()),
  })
}

// Returns the song's id.
export mutation add(_: Staff, edit db: State, edit tx: Tx, name: SongName) -> Text {
  id = tx.new_id()
  save(edit db, id, Song { title: unicode.trim(name.title), artist: unicode.trim(name.artist) })
  id
}

export mutation rename(staff: Staff, edit db: State, id: Text, change: Edit<SongName>) -> SongName {
  saved = access.song(db, staff, id)
  name = change.over(name_of(saved))
  renamed = Song { ..saved, title: unicode.trim(name.title), artist: unicode.trim(name.artist) }
  save(edit db, id, renamed)
  name_of(renamed)
}

export mutation delete(staff: Staff, edit db: State, id: Text, seen: Seen<SongName>) {
  seen.check_unchanged(name_of(access.song(db, staff, id)))
  if db.times_asked(id) > 0 {
    fail calls.invalid("The panel has been asked about that song, so it stays in the library.")
  }

  db.lineup.remove(id)
  db.songs.remove(id)
}

fn save(edit db: State, id: Str, song: Song) {
  if db.songs.find(it => it.name, song.name_key()) is some((other_id, _)) and other_id != id {
    fail calls.invalid("That song is already in the library.", field: "title")
  }

  db.songs.put(id, song)
}
