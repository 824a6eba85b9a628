// A programmer's decisions, each of which gives a song a place, and how one is undone.
import calls { Seen }
import time
import server/backend { Staff, Tx }
import ../share/places { Place, RestLength, usual_rest_weeks }
import ./access
import ./lineup
import ./paris
import ./rests { Rest }
import ./state { Decision, DecisionLog, SongName, State }

// `seen_count` is the song's `change_count` when it was shown. Its place wouldn't do, since a
// colleague may have chosen the same one again. `rest_weeks` is only read for a rest.
export mutation decide(
  staff: Staff,
  edit db: State,
  edit tx: Tx,
  song_id: Text,
  seen_count: Seen<Int>,
  place: Place,
  rest_weeks: RestLength?,
) {
  // Any song can be given any place, unless there's been a decision or an undo since it was shown.
  claim succeeds
    == ((old db).songs.row(song_id) is not none
      and (old db).change_count(song_id) == seen_count.value)
  claim if succeeds {
    db.place_of(song_id) == place
      and db.last_decision(song_id)?.next_week == db.weeks.count_in(:all) + 1
      and db.change_count(song_id) == seen_count.value + 1
      and identical(db.undos, (old db).undos)
      and db.decisions.differs_only_at((old db).decisions, song_id)
  }

  // A rest sits out the next weeks to open.
  claim if succeeds and place == :resting {
    db.last_decision(song_id)?.return_week() == db.weeks.count_in(:all) + 1 + (rest_weeks else 4)
  }

  // Resting or dropping the song takes it off the line-up, which doesn't change otherwise.
  claim if succeeds {
    every id: Text {
      (db.lineup.row(id) is not none)
        == ((old db).lineup.row(id) is not none
          and not (id == song_id and place is :resting | :dropped))
    }
  }

  _ = access.song(db, staff, song_id)
  check_unchanged(db, song_id, seen_count)
  record(edit db, song_id, place, rest_weeks else usual_rest_weeks, tx.now)
}

// allow(slow-guard): its `require` reads a song's undos, and it copies at least as many decisions
pub fn record(edit db: State, song_id: Str, place: Place, length: RestLength, now: Moment) {
  // This holds of consistent rows, where only a decision that's been made can have been undone.
  require db.decision_log(song_id).is_next_number_free()

  rest_weeks = if place is :resting { some(length) } else { none }
  takes_off_lineup = place is :resting | :dropped and db.lineup.has(song_id)
  var made = db.decisions_on(song_id)
  made.push(Decision {
    place,
    rest_weeks,
    made_at: now,
    next_week: db.next_week(),
    undo_effect: if takes_off_lineup { :restores_place_and_lineup } else { :restores_place },
  })

  db.decisions.put(song_id, made)
  if takes_off_lineup { db.lineup.remove(song_id) }
}

// The decision stays saved, and stops counting. The song's place, rest and proposal are all worked
// out from the last one that does count, so they need no putting back.
export mutation undo(staff: Staff, edit db: State, song_id: Text, seen_count: Seen<Int>) {
  spec newest_before = (old db).decisions_on(song_id).last()
  spec puts_back = newest_before?.undo_effect == :restores_place_and_lineup

  // Only the newest decision is undone, once, and before another week opens.
  claim if succeeds {
    (old db).change_count(song_id) == seen_count.value
      and (old db).can_undo(song_id)
      and newest_before?.next_week == db.weeks.count_in(:all) + 1
      and not db.can_undo(song_id)
      and db.change_count(song_id) == seen_count.value + 1
  }

  // An "Undo" that's offered, and isn't out of date, is only refused for want of room.
  claim if fails and (old db).can_undo(song_id) and (old db).songs.row(song_id) is not none {
    (old db).change_count(song_id) != seen_count.value
      or (puts_back and (old db).lineup.count_in(:all) >= 40)
  }

  // It changes no week, answer or total, and nothing about another song.
  claim identical(db, State { ..old db, undos: db.undos, lineup: db.lineup })
  claim db.undos.differs_only_at((old db).undos, song_id)
    and db.lineup.differs_only_at((old db).lineup, song_id)

  // The song is on the line-up if it was, or the decision took it off, unless its place bars it.
  claim if succeeds {
    (db.lineup.row(song_id) is not none)
      == ((puts_back or (old db).lineup.row(song_id) is not none)
        and db.may_list(song_id, db.weeks.count_in(:all) + 1))
  }

  _ = access.song(db, staff, song_id)
  check_unchanged(db, song_id, seen_count)
  log = db.decision_log(song_id)
  newest = decision_to_undo(log, db.next_week())
  db.undos.put(song_id, log.undone + [log.newest_number()])
  if not db.may_list(song_id, db.next_week()) {
    db.lineup.remove(song_id)  // It may have been added while the mistaken place allowed that.
  } else if newest.undo_effect is :restores_place_and_lineup {
    lineup.add(edit db, song_id)
  }
}

// This repeats the conditions of `State.can_undo` on purpose, to give each its reason. The claims
// above check one against the other, so don't merge the two.
fn decision_to_undo(log: DecisionLog, next_week: Int) -> Decision {
  newest = log.made.last() else fail calls.invalid("That song has no decision to undo.")
  if log.is_newest_undone() { fail calls.invalid("That decision has already been undone.") }
  if newest.undo_effect is :unavailable {
    fail calls.invalid("That decision was made before there was a way to undo it.")
  }

  if newest.next_week != next_week {
    fail calls.invalid("A week has opened since that decision, so it can't be undone.")
  }

  newest
}

pub fn check_unchanged(db: State, song_id: Str, seen_count: Seen<Int>) {
  count = db.change_count(song_id)
  if db.decision_log(song_id).is_newest_undone() {
    seen_count.check_unchanged(
      count,
      message: "Someone has undone that song's decision since it was shown. Check its place.",
    )
  } else {
    seen_count.check_unchanged(
      count,
      message: "Someone has decided on that song since it was shown. Check its place, and try again.",
    )
  }
}

// Where a song stands now. `decided_on` is the day of its last decision, in Paris.
pub data Standing {
  key id: Text,
  name: SongName,
  place: Place,
  rest: Rest?,
  decided_on: time.Date?,
  change_count: Int,
}

pub fn standing(db: State, song_id: Str) -> Standing {
  song = db.songs.get(song_id) else panic("a song's decisions are deleted with it")
  Standing {
    id: song_id,
    name: song.name(),
    place: db.place_of(song_id),
    rest: rests.rest_of(db, song_id),
    decided_on: db.last_decision(song_id).map(last => paris.day_of(last.made_at)),
    change_count: db.change_count(song_id),
  }
}

// A song's decisions are numbered from 1, and `day` is in Paris.
pub data PastDecision {
  key number: Int,
  place: Place,
  day: time.Date,
  next_week: Int,
  rest_weeks: RestLength?,
  is_undone: Bool = false,
}

// They go from the oldest.
pub fn history(db: State, song_id: Str) -> List<PastDecision> {
  log = db.decision_log(song_id)
  var past = List<PastDecision>()
  for number in 1..=log.newest_number() {
    made = log.decision(number)
    past.push(PastDecision {
      number,
      place: made.place,
      day: paris.day_of(made.made_at),
      next_week: made.next_week,
      rest_weeks: made.rest_weeks,
      is_undone: log.is_undone(number),
    })
  }

  past
}
