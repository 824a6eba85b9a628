// What programmers see and accept at the playlist meeting.
import calls { Seen }
import server/backend { Staff, Tx }
import ../share/places { usual_rest_weeks }
import ./access
import ./decisions { Standing }
import ./proposals { Proposal }
import ./state { State }

pub data ProposedSong { song: Standing, proposal: Proposal }

// Both lists go from the song that has been longest in the library.
pub data Playlist { proposed: List<ProposedSong>, placed: List<Standing> }

export query get(_: Staff, db: State) -> Playlist {
  claim succeeds and result.proposed.map(it => it.proposal) == proposals.all_proposals(db)

  // A song that few know is never rested, dropped or played heavily on the app's word.
  claim succeeds and every it in result.proposed {
    it.proposal.place == :light or not proposals.is_little_known(db, it.song.id)
  }

  proposed = proposals.all_proposals(db).map(proposal => {
    ProposedSong { song: decisions.standing(db, proposal.song_id), proposal }
  })

  placed_ids = db.decisions.all().keys().filter(id => db.place_of(id) != :unplaced)
  Playlist { proposed, placed: placed_ids.map(id => decisions.standing(db, id)) }
}

// `seen_count` is the song's `change_count` when `shown` was, as for any other decision.
export mutation accept(
  staff: Staff,
  edit db: State,
  edit tx: Tx,
  seen_count: Seen<Int>,
  shown: Proposal,
) {
  // It's accepted just when the song still has that proposal, whatever other songs have.
  claim succeeds
    == ((old db).songs.row(shown.song_id) is not none
      and (old db).change_count(shown.song_id) == seen_count.value
      and proposals.proposal_for(old db, shown.song_id) == shown
      and is_count_up_to_date(old db, old tx.now))
  claim if fails { identical(db, old db) }

  // A song that few know is never rested, dropped or played heavily by it.
  claim if succeeds and proposals.is_little_known(old db, shown.song_id) {
    db.place_of(shown.song_id) == :light
  }

  // It's one decision, on that song alone.
  claim if succeeds {
    db.last_decision(shown.song_id) is some(made)
      and made.place == shown.place
      and made.next_week == db.weeks.count_in(:all) + 1
      and (made.place != :resting or made.rest_weeks == 4)
      and db.change_count(shown.song_id) == seen_count.value + 1
      and identical(db.undos, (old db).undos)
      and db.decisions.differs_only_at((old db).decisions, shown.song_id)
  }

  _ = access.song(db, staff, shown.song_id)
  decisions.check_unchanged(db, shown.song_id, seen_count)
  check_counted(db, tx.now)
  current = proposals.proposal_for(db, shown.song_id)
  if current?.place != shown.place {
    fail calls.invalid("That song no longer has that proposal, so nothing was decided.")
  }

  if current != shown {
    fail calls.invalid("That song's proposal now rests on other weeks. Check it, and try again.")
  }

  decisions.record(edit db, shown.song_id, shown.place, usual_rest_weeks, tx.now)
}

// A colleague's decision ends a song's proposal, and a later one has other weeks, so comparing the
// proposals catches that too. If that decision was undone, the song is again as it was shown.
export mutation accept_all(_: Staff, edit db: State, edit tx: Tx, seen: Seen<List<Proposal>>) {
  claim succeeds
    == (seen.value == proposals.all_proposals(old db) and is_count_up_to_date(old db, old tx.now))
  claim identical(db.undos, (old db).undos)
  claim if succeeds {
    (every shown in seen.value { db.place_of(shown.song_id) == shown.place }) and every id: Text {
      seen.value.any(shown => shown.song_id == id)
        or db.decisions_on(id) == (old db).decisions_on(id)
    }
  }

  claim if succeeds {
    every shown in seen.value {
      db.last_decision(shown.song_id) is some(made)
        and made.next_week == db.weeks.count_in(:all) + 1
        and (made.place != :resting or made.rest_weeks == 4)
    }
  }

  check_counted(db, tx.now)
  current = proposals.all_proposals(db)
  seen.check_unchanged(
    current,
    message: "The proposals have changed since they were shown. Check them, and try again.",
  )

  for proposal in current {
    decisions.record(edit db, proposal.song_id, proposal.place, usual_rest_weeks, tx.now)
  }
}

// A week is counted just after its deadline, and its answers may then end a proposal.
fn check_counted(db: State, now: Moment) {
  if db.weeks.get(db.latest_week()) is some(week)
      and not week.is_closed
      and not week.is_open_at(now) {
    fail calls.invalid(
      "A week has just closed and is being counted. Check the proposals, and try again."
    )
  }
}

// Only the latest week can be uncounted.
spec fn is_count_up_to_date(db: State, now: Moment) -> Bool {
  db.weeks.row(db.weeks.count_in(:all)) is not some(week) or week.is_closed or now < week.closes_at
}
