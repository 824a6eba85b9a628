// The station's library, which is every song that it has asked about or may ask about.
import calls { Edit, Seen }
import unicode
import server/backend { Staff, Tx }
import ../share/advice { Advice }
import ../share/answers { Tally }
import ../share/places { Place }
import ./access
import ./state { FormerName, Song, SongName, State }

// `tally`, `advice` and `is_fading` are from the last week in which the song had answers.
pub data LibrarySong {
  key id: Text,
  name: SongName,
  excerpt_version: Int?,
  is_in_lineup: Bool,
  place: Place,
  times_asked: Int,
  tally: Tally,
  advice: Advice?,
  is_fading: Bool,
}

pub fn describe(db: State, id: Str, song: Song) -> LibrarySong {
  claim if db.latest_result(id) is some((_, saved)) {
    result.tally == saved.tally
      and result.advice == advice.advise(saved.tally)
      and result.is_fading
        == (saved.comparison is some(comparison) and comparison.shifts.is_fading())
  } else {
    result.tally == Tally {} and result.advice is none and not result.is_fading
  }

  latest = db.latest_result(id).map(((_, result)) => result)
  LibrarySong {
    id,
    name: song.name(),
    excerpt_version: song.excerpt_version(),
    is_in_lineup: db.lineup.has(id),
    place: db.place_of(id),
    times_asked: db.times_asked(id),
    tally: latest?.tally else Tally {},
    advice: latest.map(result => advice.advise(result.tally)),
    is_fading: latest?.comparison?.shifts.is_fading() else false,
  }
}

export query library(_: Staff, db: State) -> List<LibrarySong> {
  db.songs.all().map(row => describe(db, row.key(), row.value()))
}

// Returns the song's id.
export mutation add(_: Staff, edit db: State, edit tx: Tx, name: SongName) -> Text {
  create(edit db, edit tx, name)
}

pub fn create(edit db: State, edit tx: Tx, name: SongName) -> Text {
  id = tx.new_id()
  SongName { title, artist } = trimmed(name)
  song = Song { title, artist }
  check_name_is_free(db, id, song)
  db.songs.insert(id, song)
  id
}

export mutation rename(staff: Staff, edit db: State, id: Text, change: Edit<SongName>) -> SongName {
  saved = access.song(db, staff, id)
  SongName { title, artist } = trimmed(change.over(saved.name()))
  var renamed = Song { ..saved, title, artist }
  if renamed.name() == saved.name() { return saved.name() }
  check_name_is_free(db, id, renamed)

  // The weeks that have listed the song since it was last renamed keep the name that it's losing.
  if db.weeks_asked(id).max() is some(last_week)
      and saved.former_names.all(former => former.last_week < last_week) {
    renamed.former_names.push(FormerName { name: saved.name(), last_week })
  }

  db.songs.put(id, renamed)
  renamed.name()
}

export mutation delete(staff: Staff, edit db: State, id: Text, seen: Seen<SongName>) {
  seen.check_unchanged(access.song(db, staff, id).name())
  if db.times_asked(id) > 0 {
    fail calls.invalid("The panel has been asked about that song, so it stays in the library.")
  }

  db.lineup.remove(id)
  db.decisions.remove(id)
  db.undos.remove(id)
  db.songs.remove(id)
}

// Trimming can't make a name blank or too long. The prover can't see that, so it's tested again.
fn trimmed(name: SongName) -> SongName {
  // allow(slow-guard): each has at most 120 characters
  SongName { title: unicode.trim(name.title), artist: unicode.trim(name.artist) }
}

fn check_name_is_free(db: State, id: Str, song: Song) {
  if db.has_namesake(id, song) {
    fail calls.invalid("That song is already in the library.", field: "title")
  }
}
