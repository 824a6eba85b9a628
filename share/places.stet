// Where a song stands on the station's playlist.

pub type Place = unplaced | light | heavy | resting | dropped

// The places of the songs that have one, in the order that the playlist has them.
pub const on_playlist: List<Place> = [:heavy, :light, :resting, :dropped]

pub const max_rest_weeks = 12

// How many weeks a rest sits out.
pub type RestLength = Int where 1 <= it <= max_rest_weeks, "A rest lasts 1 to 12 weeks."

pub const usual_rest_weeks: RestLength = 4
