// The controls that change a song.
import editing { Draft }
import messages
import widgets/dialog
import ../../src/lineup
import ../../src/songs { LibrarySong }
import ../../src/state { SongName }
import ./layout { Field }

table Say       | text: Literal? {
  title         | `Title`
  artist        | `Artist`
  add           | `Add song`
  rename        | `Correct the name`
  keeps_history | `The new name shows in the library, the line-up and later weeks. Weeks that have already opened keep the name that they had. The song keeps its history, so add a different song as a new one.`
  save          | `Save`
  cancel        | `Cancel`
}

Say is translated

pub view NewSongForm(on.add: SongName) {
  <form
    class="inline-form"
    on.submit={
      await on.add(form)
      form.reset()
    }
  >
    <Field label={say(:title)} name="title" required autocomplete="off"/>
    <Field label={say(:artist)} name="artist" required autocomplete="off"/>
    <button>{say(:add)}</button>
  </form>
}

pub view RenameDialog(song: LibrarySong, on.close) {
  var draft = Draft.of(song.name)

  <dialog.Dialog aria-label={say(:rename)} on.close={on.close()}>
    <form
      edits={edit @draft}
      key={song.id}
      on.submit={
        await Server.songs.rename(song.id, form)
        on.close()
      }
    >
      <hgroup><h2>{say(:rename)}</h2><p>{say(:keeps_history)}</p></hgroup>
      <Field label={say(:title)} value={edit @draft.title} required/>
      <Field label={say(:artist)} value={edit @draft.artist} required/>
      <footer>
        <button type="button" on.click={on.close()}>{say(:cancel)}</button>
        <button class="primary">{say(:save)}</button>
      </footer>
    </form>
  </dialog.Dialog>
}

pub view LineupSwitch(song: LibrarySong, ...input) {
  live is_listed = Server.lineup.set_listed.pending_for(song.id)?.is_listed else song.is_in_lineup

  <input
    type="checkbox"
    role="switch"
    checked={@is_listed}
    on.change={Server.lineup.set_listed(song.id, checked)}
    ...
  />
}
