// How a programmer adds a song's excerpt, or removes it.
import icons { Icon }
import messages
import uploads
import widgets/dialog
import ../../src/excerpts
import ../../src/songs { LibrarySong }
import ./excerpt_player { recording_of }

table Say        | text: Literal? {
  why            | `Add ten seconds or so of the chorus, so that listeners can recognize the song. It can be up to 5 MB.`
  add            | `Add an excerpt`
  remove_excerpt | `Remove the excerpt`
  ask_to_remove  | `Remove the excerpt? Listeners will only have the title to go by.`
  remove         | `Remove`
}

Say is translated

// Asks each of the song's uploads to stop, and returns their ids.
fn cancel_uploads(song_id: Str) -> List<Int> {
  ids = uploads.queue.filter(entry => entry.group == song_id).map(entry => entry.id)
  for id in ids { uploads.cancel(id) }
  ids
}

// A canceled upload that had nearly all gone is left to finish. If it then fails, it stays in the
// queue, where it could be tried again, until it's canceled once more.
fn wait_until_gone(canceled: List<Int>) {
  await until uploads.queue.all(entry => not canceled.has(entry.id) or entry.stage is :failed(..))
  for id in canceled { uploads.cancel(id) }
}

pub view ExcerptEditor(song: LibrarySong) {
  // The song ends up with the file that was chosen last, so no earlier one may arrive after this.
  action attach(files: List<File>) {
    overlap if running

    (song_id, file) = (song.id, files.first() else return)
    earlier = cancel_uploads(song_id)
    _ = await uploads.send(file, group: song_id, work: () => {
      await wait_until_gone(earlier)
      await Server.excerpts.set(song_id, file)
    })
  }

  action remove() {
    skip if running

    if await dialog.confirm(say(:ask_to_remove), accept: say(:remove), is_destructive: true) {
      await Server.excerpts.remove(song.id)
    }
  }

  if recording_of(song.id, song.excerpt_version) is some(recording) {
    <div class="row">
      <audio src={recording.address()} controls preload="none"></audio>
      <button class="ghost" on.click={remove()}>{say(:remove_excerpt)}</button>
    </div>
  } else {
    <uploads.DropZone class="excerpt" on.files={attach(value)}>
      <uploads.FileButton accept="audio/*" multiple={false} on.files={attach(value)}>
        <Icon name={icons.audio_lines}/>
        {say(:add)}
      </uploads.FileButton>
      <small class="muted">{say(:why)}</small>
    </uploads.DropZone>
  }

  // A file may still be on its way when the song has an excerpt.
  <uploads.UploadList class="sending" group={song.id}/>
}
