// Proves that an undo takes its decision back. Nothing calls this code. It makes a decision and
// undoes it on a copy of the data, and compares that with the data that never had the decision.
import calls { Seen }
import server/backend { Staff }
import server/store
import ../share/places { Place, RestLength }
import ./decisions
import ./proposals
import ./rests
import ./state { Result, State }

// What may have become of the tables between the decision and its undo, as when a week closes.
pub data Meanwhile { lineup: store.Table<Text, ()>, results: store.Table<(Text, Int), Result> }

pub fn an_undo_takes_its_decision_back(
  db: State,
  meanwhile: Meanwhile,
  staff: Staff,
  song_id: Text,
  place: Place,
  length: RestLength,
  now: Moment,
) -> ProofOnly<Bool> fails nothing {
  claim result

  was_taken_off = db.lineup.has(song_id) and place is :resting | :dropped
  var undecided = copy db, undone = copy db

  // allow(lost-edit): these are copies, which are only compared
  decisions.record(edit undone, song_id, place, length, now)
  undone.lineup = copy meanwhile.lineup
  undone.results = copy meanwhile.results

  // allow(lost-edit): so is this one
  undecided.results = copy meanwhile.results

  seen_count = Seen.of(undone.change_count(song_id))
  decisions.undo(staff, edit undone, song_id, seen_count) catch _ {
    // It's only refused for want of room.
    is_full = meanwhile.lineup.size() >= 40
    return proof_only(if db.songs.row(song_id) is not none { was_taken_off and is_full })
  }

  prove undone.last_decision(song_id) == undecided.last_decision(song_id)
  proof proposals_agree(undone, undecided, song_id)
  same_decision = undone.last_decision(song_id) == undecided.last_decision(song_id)
  same_rest = rests.rest_of(undone, song_id) == rests.rest_of(undecided, song_id)
  same_proposal =
    proposals.proposal_for(undone, song_id) == proposals.proposal_for(undecided, song_id)
  belongs_on_lineup = undecided.may_list(song_id, undecided.next_week())
    and (was_taken_off or meanwhile.lineup.has(song_id))
  proof_only(
    same_decision
      and same_rest
      and same_proposal
      and undone.lineup.has(song_id) == belongs_on_lineup
  )
}

// A proposal only depends on the results, and on the song's last decision.
proof fn proposals_agree(db: State, other: State, song_id: Text) {
  require identical(db.results, other.results)
  require db.last_decision(song_id) == other.last_decision(song_id)
  claim proposals.proposal_for(db, song_id) == proposals.proposal_for(other, song_id)
}
