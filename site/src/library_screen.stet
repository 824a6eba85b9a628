// The programmer's library of songs.
import fields
import messages
import extra/data_table { DataTable, FilterOption }
import ../../share/advice { Advice }
import ../../share/places { Place }
import ../../src/songs { LibrarySong }
import ./advice_labels { AdviceChip, FadingMark, advice_label }
import ./layout { Shell }
import ./place_labels { PlaceBadge, place_heading, place_label }
import ./song_forms { LineupSwitch, NewSongForm }
import ./song_label { SongLink }
import ./tally_views { FewAnswersMark }

table Say                 | text: Literal? {
  songs                   | `Songs`
  about                   | `Every song that you have put to the panel, or may one day.`
  song                    | `Song`
  advice                  | `Latest advice`
  weeks                   | `Weeks on the list`
  in_lineup               | `In the line-up`
  lineup_has(title: Text) | `{title} is in the line-up`
  no_songs                | `There are no songs yet. Add the first one above.`
}

Say is translated

data Row { song: LibrarySong }

Row is fields.Fields

fn columns() -> List<data_table.Column> {
  kinds = Advice.all.map(kind => FilterOption { value: kind.name, label: advice_label(kind) })
  every_place =
    Place.all.map(place => FilterOption { value: place.name, label: place_label(place) })
  [
    data_table.column("song.name.title", say(:song), cell_class: "wrap", also_shows: [
      "song.name.artist",
    ]),
    data_table.column("song.place", place_heading(), options: every_place, searchable: false),
    data_table.column("song.advice", say(:advice), options: kinds),
    data_table.column("song.times_asked", say(:weeks)),
    data_table.column("song.is_in_lineup", say(:in_lineup)),
  ]
}

view LibraryScreen() at "/songs" in Shell {
  live library = await Server.songs.library()
  live rows = @library.map(song => Row { song })
  live table =
    data_table.table(@rows, row => row.song.id, columns(), default_sort: "song.name.title")

  <title>{say(:songs)}</title>
  <header><hgroup><h1>{say(:songs)}</h1><p>{say(:about)}</p></hgroup></header>
  <div class="card"><NewSongForm on.add={_ = await Server.songs.add(value)}/></div>
  <DataTable table={@table} label={say(:songs)} empty={say(:no_songs)}>
    view cell(row, field) { <SongCell song={row.song} field={field}/> }
  </DataTable>
}

view SongCell(song: LibrarySong, field: Str) {
  match field {
    "song.name.title" => <SongLink song_id={song.id} name={song.name}/>
    "song.place" => <PlaceBadge place={song.place}/>
    "song.advice" => <span class="chips">
      if song.advice is some(given) { <AdviceChip advice={given}/> } else { "–" }
      if song.is_fading { <FadingMark/> }
      <FewAnswersMark tally={song.tally}/>
    </span>
    "song.times_asked" => "{song.times_asked}"
    else => <LineupSwitch song={song} aria-label={say(:lineup_has(song.name.title))}/>
  }
}
