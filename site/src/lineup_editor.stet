// The list for the next week, and the ways to add to it.
import icons { Icon }
import messages
import text_search
import widgets/combobox
import ../../src/lineup
import ../../src/songs { LibrarySong }
import ./advice_labels { AdviceChip, FadingMark }
import ./place_labels { PlaceBadge }
import ./song_forms { NewSongForm }
import ./song_label { SongLabel, SongLink, song_address }
import ./tally_views { FewAnswersMark }

table Say               | text: Literal? {
  no_songs              | `The line-up is empty. Add the songs that you want to ask about.`
  never_rated           | `No answers yet`
  take_off(title: Text) | `Take {title} off the line-up`
  add_excerpt           | `Add an excerpt`
  from_library          | `Add from the library`
  search                | `Search by title or artist`
  new_song              | `Add a new song`
}

Say is translated

const most_suggestions = 30

pub view LineupList(songs: List<LibrarySong>) {
  if songs.is_empty() { <p class="empty">{say(:no_songs)}</p> }
  <ul class="list lineup" tabindex="-1">
    for song in songs { <LineupRow song={song}/> }
  </ul>
}

view LineupRow(song: LibrarySong) {
  <li>
    <SongLink song_id={song.id} name={song.name}/>
    <span class="chips">
      if song.excerpt_version is none {
        <a class="button ghost small" href={song_address(song.id)}>{say(:add_excerpt)}</a>
      }
      if song.is_fading { <FadingMark/> }
      <FewAnswersMark tally={song.tally}/>
      if song.advice is some(advice) {
        <AdviceChip advice={advice}/>
      } else {
        <small class="muted">{say(:never_rated)}</small>
      }
      <PlaceBadge place={song.place}/>
    </span>
    <button
      class="ghost icon small"
      aria-label={say(:take_off(song.name.title))}
      on.click={await Server.lineup.set_listed(song.id, false)}
    >
      <Icon name={icons.x}/>
    </button>
  </li>
}

pub view LineupAdders(unlisted: List<LibrarySong>) {
  var search = ""
  live matches = unlisted.filter(song => {
    text_search.contains("{song.name.title} {song.name.artist}", @search)
  })

  <div class="card stack">
    <h3>{say(:new_song)}</h3>
    <NewSongForm on.add={await Server.lineup.add_new_song(value)}/>
  </div>
  if not unlisted.is_empty() {
    <div class="card stack">
      <h3>{say(:from_library)}</h3>
      <combobox.Combobox
        aria-label={say(:from_library)}
        placeholder={say(:search)}
        text={@search}
        options={@matches[..min(@matches.size, most_suggestions)]}
        on.input={@search = value}
        on.pick={
          @search = ""
          Server.lineup.set_listed(value.id, true)
        }
      >
        view row(song) { <SongLabel name={song.name}/> }
      </combobox.Combobox>
    </div>
  }
}
