// The forms for a song's title and artist.
import messages
import ../../src/songs { SongName }
import ./layout { Field }

table Say | text: Literal? {
  title   | `Title`
  artist  | `Artist`
  add     | `Add song`
}

Say is translated

pub view NewSongForm(on.add: SongName) {
  <form
    class="inline-form"
    on.submit={
      await on.add(form)
      form.reset()
    }
  >
    <Field label={say(:title)} name="title" required autocomplete="off"/>
    <Field label={say(:artist)} name="artist" required autocomplete="off"/>
    <button>{say(:add)}</button>
  </form>
}
