// Who may see what. Queries and mutations get their rows from these functions, and don't test the
// user themselves. One that takes `Staff` can only be called for a programmer.
import calls
import server/backend { Staff }
import ./state { Song, State }

pub fn song(db: State, _programmer: Staff, id: Str) -> Song {
  db.songs.get(id) else fail calls.not_found("That song isn't in the library.")
}
