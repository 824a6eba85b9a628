// How a song is shown wherever it's listed.
import messages
import ../../src/state { SongName }

table Say                             | text: Literal? {
  asked_as(title: Text, artist: Text) | `asked as “{title}” by {artist}`
}

Say is translated

// This follows a week that had another name for the song.
pub fn asked_as(name: SongName) -> Text { say(:asked_as(name.title, name.artist)) }

pub fn song_address(id: Str) -> Href { "/songs/{id}" }

pub view SongLink(song_id: Str, name: SongName, ...a) {
  <a class="song-link" href={song_address(song_id)} ...><SongLabel name={name}/></a>
}

pub view SongLabel(name: SongName) {
  <span class="song">
    <Record name={name}/>
    <span><strong>{name.title}</strong><small>{name.artist}</small></span>
  </span>
}

// A small vinyl record. Its label's color comes from the song's name, so it's easy to find again.
pub view Record(name: SongName) {
  live hue = (name.title + name.artist).bytes.sum(byte => Int(byte) * 47) % 360

  <svg class="record" viewBox="0 0 40 40" aria-hidden="true">
    <circle class="vinyl" cx="20" cy="20" r="19.5"/>
    <circle class="groove" cx="20" cy="20" r="16"/>
    <circle class="groove" cx="20" cy="20" r="12.5"/>
    <circle cx="20" cy="20" r="8.5" fill="hsl({@hue} 75% 66%)"/>
    <circle class="vinyl" cx="20" cy="20" r="1.6"/>
  </svg>
}
