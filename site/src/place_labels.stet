// How a place is worded and drawn. It's a badge, so that it isn't mistaken for a chip of advice.
import messages
import ../../share/places { Place }
import ../../src/rests { Rest }

table Say            | text: Literal? {
  place              | `Place`
  unplaced           | `Unplaced`
  light              | `Light rotation`
  heavy              | `Heavy rotation`
  resting            | `Resting`
  dropped            | `Dropped`
  returns(week: Int) | `Returns in week {week}`
  due                | `Due for a retest`
  retested           | `Retested`
}

Say is translated

pub fn place_heading() -> Text { say(:place) }

pub fn place_label(place: Place) -> Text {
  match place {
    :unplaced => say(:unplaced)
    :light => say(:light)
    :heavy => say(:heavy)
    :resting => say(:resting)
    :dropped => say(:dropped)
  }
}

pub fn rest_label(rest: Rest) -> Text {
  match rest.stage {
    :sitting_out => say(:returns(rest.return_week))
    :due => say(:due)
    :retested => say(:retested)
  }
}

pub view PlaceBadge(place: Place) {
  <span class="badge place place-{place.name}">{place_label(place)}</span>
}
