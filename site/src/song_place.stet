// One song's place, and the decisions that have given it one.
import calls
import fields
import locale
import messages
import extra/data_table
import ../../src/decisions { PastDecision, Standing }
import ./decision_dialog { DecisionDialog }
import ./place_labels { PlaceBadge, place_heading, rest_label }
import ./week_labels { week_name }

table Say           | text: Literal? {
  its_place         | `Its place on the playlist`
  decide            | `Decide`
  undo              | `Undo`
  undone            | `Undone`
  decisions         | `Decisions`
  no_decisions      | `Nobody has decided on this song yet.`
  date              | `Date`
  next_week         | `Next week to open`
  rest_length       | `Length of the rest`
  weeks(count: Int) | `{count, plural, one {# week} other {# weeks}}`
}

Say is translated

pub view SongPlace(song: Standing, made: List<PastDecision>, can_undo: Bool) {
  live shown_count = calls.deciding_on(song.change_count)
  var deciding: Standing? = none

  <section class="song-place">
    <header>
      <h2>{say(:its_place)}</h2>
      <div class="row" tabindex="-1">
        <PlaceBadge place={song.place}/>
        if song.rest is some(rest) { <small class="muted">{rest_label(rest)}</small> }
        <button on.click={@deciding = song}>{say(:decide)}</button>
        if can_undo {
          <button on.click={await Server.decisions.undo(song.id, @shown_count.seen)}>
            {say(:undo)}
          </button>
        }
      </div>
    </header>
    if made.is_empty() {
      <p class="muted">{say(:no_decisions)}</p>
    } else {
      <DecisionsTable made={made}/>
    }
  </section>
  if @deciding is some(shown) {
    <DecisionDialog song={shown} first_choice={shown.place} on.close={@deciding = none}/>
  }
}

data Row { made: PastDecision }

Row is fields.Fields

fn columns() -> List<data_table.Column> {
  [
    data_table.column("day", say(:date), has_data: false),
    data_table.column("place", place_heading(), has_data: false),
    data_table.column("next_week", say(:next_week), has_data: false),
    data_table.column("rest_weeks", say(:rest_length), has_data: false),
  ]
}

// They're always from the newest, which is the one that "Undo" is for.
view DecisionsTable(made: List<PastDecision>) {
  live rows = made.reversed().map(decision => Row { made: decision })
  live table = data_table.table(@rows, row => "{row.made.number}", columns())

  <data_table.Table table={@table} label={say(:decisions)}>
    view cell(row, field) {
      match field {
        "day" => "{locale.date(row.made.day)}"
        "place" => <span>
          <PlaceBadge place={row.made.place}/>
          if row.made.is_undone { <small class="muted">{say(:undone)}</small> }
        </span>
        "next_week" => "{week_name(row.made.next_week)}"
        else => "{row.made.rest_weeks.map(count => say(:weeks(count))) else "–"}"
      }
    }
  </data_table.Table>
  if @table.page_count > 1 { <data_table.Footer table={@table}/> }
}
