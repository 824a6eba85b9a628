// The programmer's library of songs.
import fields
import messages
import extra/data_table { DataTable }
import ../../src/songs { LibrarySong, SongName }
import ./layout { Field, Shell }
import ./song_label { SongLabel }

table Say  | text: Literal? {
  songs    | `Songs`
  about    | `Every song that you have put to the panel, or may one day.`
  song     | `Song`
  title    | `Title`
  artist   | `Artist`
  add      | `Add song`
  no_songs | `There are no songs yet. Add the first one above.`
}

Say is translated

data Row { id: Text, name: SongName }

Row is fields.Fields

view LibraryScreen() at "/songs" in Shell {
  live library = await Server.songs.library()
  live rows = @library.map(song => Row { id: song.id, name: song.name })
  live columns = [data_table.column("name.title", say(:song), also_shows: ["name.artist"])]
  live table = data_table.table(@rows, row => row.id, @columns, default_sort: "name.title")

  <title>{say(:songs)}</title>
  <header><hgroup><h1>{say(:songs)}</h1><p>{say(:about)}</p></hgroup></header>
  <form
    class="card inline-form"
    on.submit={
      _ = await Server.songs.add(form)
      form.reset()
    }
  >
    <Field label={say(:title)} name="title" required autocomplete="off"/>
    <Field label={say(:artist)} name="artist" required autocomplete="off"/>
    <button class="primary">{say(:add)}</button>
  </form>
  <DataTable table={@table} label={say(:songs)} empty={say(:no_songs)}>
    view cell(row, _field) { <SongLabel name={row.name}/> }
  </DataTable>
}
