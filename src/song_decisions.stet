// What a song's saved decisions and undos add up to. decisions.stet makes them.
part of state

// One song's decisions, from the oldest. They're numbered from 1, and `undone` has the numbers of
// those that no longer count.
pub data DecisionLog { made: List<Decision>, undone: List<Int> }

// This is 0 if there are none.
pub fn DecisionLog.newest_number(self) -> Int { @made.size }

pub fn DecisionLog.decision(self, number: Int) -> Decision { @made[number - 1] }

pub fn DecisionLog.is_undone(self, number: Int) -> Bool { @undone.has(number) }

pub fn DecisionLog.is_newest_undone(self) -> Bool {
  // `can_undo` and the code that it checks both call this, so only this claim would notice a slip.
  claim result == @undone.has(@made.size)

  @is_undone(@newest_number())
}

// If it weren't, a new decision would be taken for an undone one.
pub fn DecisionLog.is_next_number_free(self) -> Bool { not @is_undone(@newest_number() + 1) }

fn DecisionLog.last_standing(self) -> Decision? {
  for number in reverse 1..=@newest_number() {
    if not @is_undone(number) { return @decision(number) }
  }

  none
}

pub fn State.decisions_on(self, song_id: Str) -> List<Decision> { @decisions.get(song_id) else [] }

pub fn State.undos_on(self, song_id: Str) -> List<Int> { @undos.get(song_id) else [] }

pub fn State.decision_log(self, song_id: Str) -> DecisionLog {
  DecisionLog { made: @decisions_on(song_id), undone: @undos_on(song_id) }
}

// This only ever goes up, so it tells whether a song's place was touched since it was shown.
pub fn State.change_count(self, song_id: Str) -> Int {
  @decisions_on(song_id).size + @undos_on(song_id).size
}

// The last one that hasn't been undone.
pub fn State.last_decision(self, song_id: Str) -> Decision? {
  // The rules and the code both rely on this, so only these claims would notice a mistake in it.
  // They read the rows themselves, so that they cover DecisionLog's numbering too.
  spec made = @decisions.row(song_id) else []
  spec undone = @undos.row(song_id) else []
  claim (result is none) == every number in 1..=made.size { undone.has(number) }
  claim result is none or any number in 1..=made.size {
    result == made[number - 1]
      and not undone.has(number)
      and every later in number + 1..=made.size { undone.has(later) }
  }

  @decision_log(song_id).last_standing()
}

// An undo goes back one step only, and not past a week's opening. `decisions.decision_to_undo`
// tests the same conditions one by one, to give each its reason. The claims on `decisions.undo` and
// the store's rules check it against this, so don't merge the two.
pub fn State.can_undo(self, song_id: Str) -> Bool {
  log = @decision_log(song_id)
  log.made.last() is some(newest)
    and not log.is_newest_undone()
    and newest.undo_effect != :unavailable
    and newest.next_week == @next_week()
}

// A place isn't saved apart from the decisions and undos, so nothing else can change it.
pub fn State.place_of(self, song_id: Str) -> Place { @last_decision(song_id)?.place else :unplaced }

// Whether its place lets the song be on that week's list. `lineup.check_place_allows` tests the
// same conditions one by one, to give each its reason. Its claim and the store's rules check it
// against this, so don't merge the two.
pub fn State.may_list(self, song_id: Str, week: Int) -> Bool {
  last = @last_decision(song_id) else return true
  last.place != :dropped and (last.return_week() else week) <= week
}
