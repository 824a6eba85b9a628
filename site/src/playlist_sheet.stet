// The placed songs as a spreadsheet, for the scheduling software.
import browser
import messages
import ../../share/places
import ../../src/decisions { Standing }
import ./place_labels { place_heading, place_label }
import ./spreadsheet { songs_sheet }

table Say     | text: Literal? {
  file_name   | `playlist.csv`
  title       | `Title`
  artist      | `Artist`
  decided_on  | `Last decision`
  return_week | `Return week`
}

Say is translated

pub fn playlist_sheet(placed: [Standing]) -> File {
  headings = [say(:title), say(:artist), place_heading(), say(:decided_on), say(:return_week)]
  by_place = places.on_playlist.flat_map(place => placed.filter(song => song.place == place))
  songs_sheet(say(:file_name), headings, by_place.map(cells))
}

fn cells(song: Standing) -> List<Text> {
  [
    Text(song.name.title),
    Text(song.name.artist),
    place_label(song.place),
    song.decided_on.map(day => "{day}") else "",
    song.rest.map(rest => "{rest.return_week}") else "",
  ]
}
