// What programmers see at the playlist meeting.
import server/backend { Staff }
import ./decisions { Standing }
import ./proposals { Proposal }
import ./state { State }

pub data ProposedSong { song: Standing, proposal: Proposal }

// Both lists go from the song that has been longest in the library.
pub data Playlist { proposed: List<ProposedSong>, placed: List<Standing> }

export query get(_: Staff, db: State) -> Playlist {
  placed_ids = db.decisions.all().keys().filter(id => db.place_of(id) != :unplaced)
  Playlist { proposed: proposed_songs(db), placed: placed_ids.map(id => decisions.standing(db, id)) }
}

fn proposed_songs(db: State) -> List<ProposedSong> {
  db.songs.all().keys().filter_map(id => {
    proposal = try proposals.proposal_for(db, id)
    ProposedSong { song: decisions.standing(db, id), proposal }
  })
}
