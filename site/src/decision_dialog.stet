// Where a programmer gives a song a place.
import calls { Seen }
import messages
import widgets/dialog
import widgets/toasts
import ../../share/places { Place, RestLength, max_rest_weeks, usual_rest_weeks }
import ../../src/decisions { Standing }
import ./layout { Field }
import ./place_labels { place_heading, place_label }
import ./song_label { SongLabel }

table Say               | text: Literal? {
  decide                | `Decide its place`
  present               | `its present place`
  declining             | `Choosing its present place again is a decision too, and declines any proposal.`
  rest_length(max: Int) | `Weeks to sit out, from 1 to {max}`
  takes_off             | `This takes it off the line-up. A week that's open still asks about it.`
  save                  | `Save the decision`
  cancel                | `Cancel`
}

Say is translated

// `song` is how the song stood when the dialog opened. Don't pass one that follows the server, or a
// colleague's decision could be overruled unseen.
pub view DecisionDialog(song: Standing, first_choice: Place, on.close) {
  var chosen = first_choice

  action save(place: Place, rest_weeks: RestLength?) {
    skip if running

    // allow(unchecked-edit): no refresh changes `song`
    seen_count = Seen.of(song.change_count)
    await Server.decisions.decide(song.id, seen_count, place, rest_weeks) catch e {
      if e.code != "changed_elsewhere" { fail e }

      // Another press would be refused too, so go back to the screen, which has the new place.
      toasts.show(e.message, kind: :error, duration: 0s)
    }

    await on.close()
  }

  <dialog.Dialog aria-label={say(:decide)} on.close={on.close()}>
    <form on.submit={save(form)} data-never-store="">
      <h2>{say(:decide)}</h2>
      <SongLabel name={song.name}/>
      <fieldset name="place">
        <legend>{place_heading()}</legend>
        for place in Place.all key place {
          <label>
            <input
              type="radio"
              name="place"
              value={place.name}
              checked={place == @chosen}
              on.change={@chosen = place}
            />
            <span>
              {place_label(place)}
              if place == song.place { <small class="muted">" · {say(:present)}"</small> }
            </span>
          </label>
        }
      </fieldset>
      if @chosen is :resting {
        <Field
          label={say(:rest_length(max_rest_weeks))}
          name="rest_weeks"
          inputmode="numeric"
          value="{usual_rest_weeks}"
        />
      }
      <small class="muted">
        if @chosen is :resting | :dropped { "{say(:takes_off)} " }
        {say(:declining)}
      </small>
      <footer>
        <button type="button" on.click={on.close()}>{say(:cancel)}</button>
        <button class="primary">{say(:save)}</button>
      </footer>
    </form>
  </dialog.Dialog>
}
