// The place that the panel's answers suggest for a song. One week's advice wavers by chance, so it
// takes two weeks that agree. A proposal is never saved, and changes nothing until it's accepted.
import ../share/advice { Advice, enough_answers }
import ../share/answers { Tally }
import ../share/places { Place }
import ./state { State }

pub data CountedWeek { key number: Int, tally: Tally }

pub data Proposal { song_id: Text, place: Place, earlier: CountedWeek, later: CountedWeek }

table place_for(given: Advice) -> Place {
  :play_heavily => :heavy
  :more_time    => :light
  :rest         => :resting
  :drop         => :dropped
}

pub fn proposal_for(db: State, song_id: Str) -> Proposal? {
  later = try last_counted(db, song_id, none)
  earlier = try last_counted(db, song_id, later.number)
  given = advice.advise(later.tally)
  if advice.advise(earlier.tally) != given { return none }

  place = place_for(given)
  if place == db.place_of(song_id) and place != :resting { return none }

  // This week may have too few answers to count.
  (_, latest) = db.latest_result(song_id) else panic("a week that counts has answers")
  if advice.verdict(latest.tally) is :unfamiliar and place != :light { return none }
  Proposal { song_id, place, earlier, later }
}

// They go from the song that has been longest in the library.
pub fn all_proposals(db: State) -> List<Proposal> {
  db.songs.all().keys().filter_map(id => proposal_for(db, id))
}

// The last week that counts for the song, among those before `limit` if there is one.
fn last_counted(db: State, song_id: Str, limit: Int?) -> CountedWeek? {
  first = db.last_decision(song_id)?.next_week else 1
  for row in db.results.all().under(song_id).reversed() {
    (number, tally) = (row.key().1, row.value().tally)
    if number < first { return none }
    is_in_range = limit is not some(end) or number < end
    if is_in_range and tally.answered() >= enough_answers { return CountedWeek { number, tally } }
  }

  none
}
