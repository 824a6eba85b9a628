// How a listener plays a song's excerpt.
import icons { Icon }
import messages

table Say             | text: Literal? {
  listen(title: Text) | `Listen to {title}`
  stop(title: Text)   | `Stop {title}`
  cannot_play         | `That excerpt couldn't be played.`
}

Say is translated

// One upload of a song's excerpt.
pub data Recording { song_id: Text, version: Int }

// Gives none if the song has no excerpt.
pub fn recording_of(song_id: Str, excerpt_version: Int?) -> Recording? {
  Recording { song_id, version: try excerpt_version }
}

// A browser keeps what it has played from an address, so each recording needs one of its own.
pub fn Recording.address(self) -> Url { "/excerpts/{@song_id}?v={@version}" }

// Starting one stops another, and so does replacing it.
var playing: Recording? = none

pub view PlayButton(recording: Recording, title: Str) {
  live is_playing = @playing == recording

  <button
    class="icon play"
    aria-label={if @is_playing { say(:stop(title)) } else { say(:listen(title)) }}
    on.click={@playing = if @is_playing { none } else { recording }}
  >
    if @is_playing { <Icon name={icons.square}/> } else { <Icon name={icons.play}/> }
  </button>
}

// The browser's controls are shown too, since some phones won't start a sound by themselves. They
// stay when it ends, or the buttons below would move just as someone reached for one.
pub view Player(recording: Recording) {
  var has_failed = false

  if @playing == recording {
    <div class="player">
      <audio
        src={recording.address()}
        controls
        autoplay
        on.playing={@has_failed = false}
        on.error={@has_failed = true}
      ></audio>
      if @has_failed {
        <small class="danger" role="alert">{say(:cannot_play)}</small>
      }
    </div>
  }
}

pub fn stop_playing() { @playing = none }
