// The place that the panel's answers suggest for a song. One week's advice wavers by chance, so it
// takes two weeks that agree. A proposal is never saved, and changes nothing until it's accepted.
import ../share/advice { Advice, enough_answers }
import ../share/answers { Tally }
import ../share/places { Place }
import ./state { State }

pub data CountedWeek { key number: Int, tally: Tally }

pub data Proposal { song_id: Text, place: Place, earlier: CountedWeek, later: CountedWeek }

table place_for(given: Advice) -> Place {
  :play_heavily => :heavy
  :more_time    => :light
  :rest         => :resting
  :drop         => :dropped
}

pub fn proposal_for(db: State, song_id: Str) -> Proposal? {
  claim if result is some(made) {
    made.song_id == song_id
      and is_called_for(db, song_id, made.place, made.earlier.number, made.later.number)
      and db.results.row((song_id, made.earlier.number))?.tally == made.earlier.tally
      and db.results.row((song_id, made.later.number))?.tally == made.later.tally
  }

  claim if result is none {
    every place: Place {
      every first: Int {
        every second: Int { not is_called_for(db, song_id, place, first, second) }
      }
    }
  }

  later = try last_counted(db, song_id, none)
  earlier = try last_counted(db, song_id, later.number)
  given = advice.advise(later.tally)
  if advice.advise(earlier.tally) != given { return none }

  place = place_for(given)
  if place == db.place_of(song_id) and place != :resting { return none }

  // This week may have too few answers to count.
  (_, latest) = db.latest_result(song_id) else panic("a week that counts has answers")
  if advice.verdict(latest.tally) is :unfamiliar and place != :light { return none }
  Proposal { song_id, place, earlier, later }
}

// They go from the song that has been longest in the library.
pub fn all_proposals(db: State) -> List<Proposal> {
  claim every made in result { proposal_for(db, made.song_id) == made }
  claim every id: Text {
    if db.songs.row(id) is not none and proposal_for(db, id) is some(made) { result.has(made) }
  }

  db.songs.all().keys().filter_map(id => proposal_for(db, id))
}

// The last week that counts for the song, among those before `limit` if there is one.
fn last_counted(db: State, song_id: Str, limit: Int?) -> CountedWeek? {
  claim if result is some(found) {
    counts(db, song_id, found.number)
      and (limit is not some(end) or found.number < end)
      and db.results.row((song_id, found.number))?.tally == found.tally
  }

  claim every week: Int {
    if counts(db, song_id, week) and (limit is not some(end) or week < end) {
      result is some(found) and week <= found.number
    }
  }

  last = db.last_decision(song_id)
  for row in db.results.all().under(song_id).reversed() {
    (number, tally) = (row.key().1, row.value().tally)
    if last is some(decision) and number < decision.next_week { return none }
    is_in_range = limit is not some(end) or number < end
    if is_in_range and tally.answered() >= enough_answers { return CountedWeek { number, tally } }
  }

  none
}

// ## What has to be proposed
// This is written from README.md, and the code above is proved against it, so don't merge the two.

// Only a closed week has a result.
spec fn counts(db: State, song_id: Text, week: Int) -> Bool {
  db.results.row((song_id, week)) is some(saved)
    and saved.tally.answered() >= 10
    and (db.last_decision(song_id) is not some(last) or week >= last.next_week)
}

spec fn advises(db: State, song_id: Text, week: Int, place: Place) -> Bool {
  db.results.row((song_id, week)) is some(saved)
    and (advice.advise(saved.tally), place) is (:play_heavily, :heavy)
      | (:more_time, :light)
      | (:rest, :resting)
      | (:drop, :dropped)
}

// Fewer than half knew the song in its latest closed week with answers.
pub spec fn is_little_known(db: State, song_id: Text) -> Bool {
  any week: Int {
    db.results.row((song_id, week)) is some(saved)
      and 2 * saved.tally.known() < saved.tally.answered()
      and every later: Int { later <= week or not db.was_answered(song_id, later) }
  }
}

spec fn is_called_for(db: State, song_id: Text, place: Place, first: Int, second: Int) -> Bool {
  first < second
    and counts(db, song_id, first)
    and counts(db, song_id, second)
    and (every week: Int {
      week <= first or week == second or not counts(db, song_id, week)
    })
    and advises(db, song_id, first, place)
    and advises(db, song_id, second, place)
    and (place == :resting or place != db.place_of(song_id))
    and (place == :light or not is_little_known(db, song_id))
}
