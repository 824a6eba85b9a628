// The playlist meeting's screen: what's proposed, and then the songs that have a place.
import calls
import fields
import icons { Icon }
import locale
import messages
import extra/data_table
import ../../share/advice
import ../../share/places { Place, usual_rest_weeks }
import ../../src/decisions { Standing }
import ../../src/playlist { ProposedSong }
import ../../src/proposals { Proposal }
import ./decision_dialog { DecisionDialog }
import ./layout { Shell }
import ./place_labels { PlaceBadge, place_label, rest_label }
import ./playlist_sheet { playlist_sheet }
import ./song_label { SongLink }
import ./tally_views { reason }
import ./week_labels { week_name }

table Say                   | text: Literal? {
  playlist                  | `Playlist`
  about                     | `A song's place only changes when a programmer decides.`
  download                  | `Download`
  proposals                 | `Proposals`
  how(enough: Int)          | `A place is proposed when a song's last two weeks with at least {enough} answers, since its last decision, gave the same advice.`
  no_proposals              | `Nothing is proposed.`
  accept_all                | `Accept all`
  accept                    | `Accept`
  accept_for(title: Text)   | `Accept the proposal for {title}`
  otherwise                 | `Decide otherwise`
  otherwise_on(title: Text) | `Decide otherwise on {title}`
  proposed                  | `proposed:`
  for_weeks(count: Int)     | `for {count, plural, one {# week} other {# weeks}}`
  no_songs                  | `No songs.`
  song                      | `Song`
  rest                      | `Rest`
  decided_on                | `Last decision`
  actions                   | `Actions`
  decide                    | `Decide`
  decide_on(title: Text)    | `Decide on {title}`
}

Say is translated

// What the dialog opens with.
data Deciding { song: Standing, first_choice: Place }

view PlaylistScreen() at "/playlist" in Shell {
  live playlist = await Server.playlist.get()

  // The dialog isn't in a song's row, which a colleague's decision could move or take away.
  var deciding: Deciding? = none

  <title>{say(:playlist)}</title>
  <header>
    <hgroup><h1>{say(:playlist)}</h1><p>{say(:about)}</p></hgroup>
    <button class="ghost" on.click={Files.download(playlist_sheet(@playlist.placed))}>
      <Icon name={icons.download}/>
      {say(:download)}
    </button>
  </header>
  <Proposals proposed={@playlist.proposed} on.decide={@deciding = value}/>
  for place in places.on_playlist key place {
    <PlacedSongs
      place={place}
      songs={@playlist.placed.filter(song => song.place == place)}
      on.decide={@deciding = value}
    />
  }
  if @deciding is some(shown) {
    <DecisionDialog
      song={shown.song}
      first_choice={shown.first_choice}
      on.close={@deciding = none}
    />
  }
}

view Proposals(proposed: List<ProposedSong>, on.decide: Deciding) {
  live shown_proposals = calls.deciding_on(proposed.map(it => it.proposal))

  <section>
    <header>
      <hgroup><h2>{say(:proposals)}</h2><p>{say(:how(advice.enough_answers))}</p></hgroup>
      if not proposed.is_empty() {
        <button class="primary" on.click={await Server.playlist.accept_all(@shown_proposals.seen)}>
          {say(:accept_all)}
        </button>
      }
    </header>
    if proposed.is_empty() { <p class="muted">{say(:no_proposals)}</p> }

    // Years of weeks from before the playlist can leave thousands, so only those in view are drawn.
    <ul class="list proposals" tabindex="-1">
      for it in proposed key it.song.id row_height 90 {
        <ProposalRow song={it.song} proposal={it.proposal} on.decide={on.decide(value)}/>
      }
    </ul>
  </section>
}

view ProposalRow(song: Standing, proposal: Proposal, on.decide: Deciding) {
  live shown_count = calls.deciding_on(song.change_count)

  <li class="proposal">
    <SongLink song_id={song.id} name={song.name}/>
    <div class="why">
      <p class="chips">
        <PlaceBadge place={song.place}/>
        <Icon name={icons.arrow_right}/>
        <span class="sr-only">{say(:proposed)}</span>
        <PlaceBadge place={proposal.place}/>
        if proposal.place is :resting { <small>{say(:for_weeks(usual_rest_weeks))}</small> }
      </p>
      for week in [proposal.earlier, proposal.later] {
        <p class="reason">"{week_name(week.number)} · {reason(week.tally)}"</p>
      }
    </div>
    <div class="row">
      <button
        class="small"
        aria-label={say(:accept_for(song.name.title))}
        on.click={await Server.playlist.accept(@shown_count.seen, proposal)}
      >
        {say(:accept)}
      </button>
      <button
        class="ghost small"
        aria-label={say(:otherwise_on(song.name.title))}
        on.click={on.decide(Deciding { song, first_choice: proposal.place })}
      >
        {say(:otherwise)}
      </button>
    </div>
  </li>
}

data Row { song: Standing }

Row is fields.Fields

fn columns(place: Place) -> List<data_table.Column> {
  var shown: List<data_table.Column> = [
    data_table.column("song.name.title", say(:song), cell_class: "wrap"),
  ]
  if place is :resting {
    shown.push(data_table.Column { field: "song.rest.return_week", label: say(:rest) })
  }

  shown + [
    data_table.column("song.decided_on", say(:decided_on), width: 170),
    data_table.actions_column(say(:actions), width: 96),
  ]
}

view PlacedSongs(place: Place, songs: List<Standing>, on.decide: Deciding) {
  live rows = songs.map(song => Row { song })
  live table =
    data_table.table(@rows, row => row.song.id, columns(place), default_sort: "song.name.title")

  <section class="placed placed-{place.name}">
    <h2>{place_label(place)}" "<small class="muted">"{songs.size}"</small></h2>
    if songs.is_empty() {
      <p class="muted">{say(:no_songs)}</p>
    } else {
      <data_table.Table table={@table} label={place_label(place)}>
        view cell(row, field) {
          <PlacedCell song={row.song} field={field} on.decide={on.decide(value)}/>
        }
      </data_table.Table>
      if @table.page_count > 1 { <data_table.Footer table={@table}/> }
    }
  </section>
}

view PlacedCell(song: Standing, field: Str, on.decide: Deciding) {
  match field {
    "song.name.title" => <SongLink song_id={song.id} name={song.name}/>
    "song.rest.return_week" => if song.rest is some(rest) { {rest_label(rest)} }
    "song.decided_on" => if song.decided_on is some(day) { {locale.date(day)} }
    else => <button
      class="ghost small"
      aria-label={say(:decide_on(song.name.title))}
      on.click={on.decide(Deciding { song, first_choice: song.place })}
    >
      {say(:decide)}
    </button>
  }
}
