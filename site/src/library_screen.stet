// The programmer's library of songs.
import fields
import messages
import extra/data_table { DataTable }
import ../../src/songs { LibrarySong, SongName }
import ./layout { Shell }
import ./song_forms { NewSongForm }
import ./song_label { SongLabel }

table Say  | text: Literal? {
  songs    | `Songs`
  about    | `Every song that you have put to the panel, or may one day.`
  song     | `Song`
  no_songs | `There are no songs yet. Add the first one above.`
}

Say is translated

data Row { id: Text, name: SongName }

Row is fields.Fields

view LibraryScreen() at "/songs" in Shell {
  live library = await Server.songs.library()
  live rows = @library.map(song => Row { id: song.id, name: song.name })
  live columns = [data_table.column("name.title", say(:song), also_shows: ["name.artist"])]
  live table = data_table.table(@rows, row => row.id, @columns, default_sort: "name.title")

  <title>{say(:songs)}</title>
  <header><hgroup><h1>{say(:songs)}</h1><p>{say(:about)}</p></hgroup></header>
  <div class="card"><NewSongForm on.add={_ = await Server.songs.add(value)}/></div>
  <DataTable table={@table} label={say(:songs)} empty={say(:no_songs)}>
    view cell(row, _field) { <SongLabel name={row.name}/> }
  </DataTable>
}
