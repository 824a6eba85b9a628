// Playing a song's excerpt, and choosing one.
import icons { Icon }
import messages
import uploads
import widgets/dialog
import ../../src/excerpts
import ../../src/songs { LibrarySong }

table Say             | text: Literal? {
  listen(title: Text) | `Listen to {title}`
  stop(title: Text)   | `Stop {title}`
  cannot_play         | `That excerpt couldn't be played.`
  why                 | `Add ten seconds or so of the chorus, so that listeners can recognize the song. It can be up to 5 MB.`
  add                 | `Add an excerpt`
  remove_excerpt      | `Remove the excerpt`
  ask_to_remove       | `Remove the excerpt? Listeners will only have the title to go by.`
  remove              | `Remove`
}

Say is translated

// A browser keeps what it has played from an address, so each recording needs one of its own.
fn address_of(song_id: Str, version: Int) -> Url { "/excerpts/{song_id}?v={version}" }

// The song and version that's playing, so that starting one stops another, as does replacing it.
var playing: (Text, Int)? = none

pub view PlayButton(song_id: Str, version: Int, title: Str) {
  live is_playing = @playing == (Text(song_id), version)

  <button
    class="icon play"
    aria-label={if @is_playing { say(:stop(title)) } else { say(:listen(title)) }}
    on.click={@playing = if @is_playing { none } else { (Text(song_id), version) }}
  >
    if @is_playing { <Icon name={icons.square}/> } else { <Icon name={icons.play}/> }
  </button>
}

// The browser's controls are shown too, since some phones won't start a sound by themselves. They
// stay when it ends, or the buttons below would move just as someone reached for one.
pub view Player(song_id: Str, version: Int) {
  var has_failed = false

  if @playing == (Text(song_id), version) {
    <div class="player">
      <audio
        src={address_of(song_id, version)}
        controls
        autoplay
        on.playing={@has_failed = false}
        on.error={@has_failed = true}
      ></audio>
      if @has_failed {
        <small class="danger" role="alert">{say(:cannot_play)}</small>
      }
    </div>
  }
}

pub fn stop_playing() { @playing = none }

pub view ExcerptEditor(song: LibrarySong) {
  action attach(files: List<File>) {
    overlap if running

    (song_id, file) = (song.id, files.first() else return)
    earlier = uploads.queue.filter(entry => entry.group == song_id).map(entry => entry.id)
    for id in earlier { uploads.cancel(id) }
    _ = await uploads.send(file, group: song_id, work: () => {
      // One that had nearly all gone is left to finish, and mustn't arrive after this one.
      await until uploads.queue.all(
        entry => not earlier.has(entry.id) or entry.stage is :failed(..)
      )
      for id in earlier { uploads.cancel(id) }  // This clears away any that failed as it ended.
      await Server.excerpts.set(song_id, file)
    })
  }

  action remove() {
    skip if running

    if await dialog.confirm(say(:ask_to_remove), accept: say(:remove), is_destructive: true) {
      await Server.excerpts.remove(song.id)
    }
  }

  if song.excerpt_version is some(version) {
    <div class="row">
      <audio src={address_of(song.id, version)} controls preload="none"></audio>
      <button class="ghost" on.click={remove()}>{say(:remove_excerpt)}</button>
    </div>
  } else {
    <uploads.DropZone class="excerpt" on.files={attach(value)}>
      <uploads.FileButton accept="audio/*" multiple={false} on.files={attach(value)}>
        <Icon name={icons.audio_lines}/>
        {say(:add)}
      </uploads.FileButton>
      <small class="muted">{say(:why)}</small>
    </uploads.DropZone>
  }

  // A file may still be on its way when the song has an excerpt.
  <uploads.UploadList class="sending" group={song.id}/>
}
