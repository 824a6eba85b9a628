// What a song's result has to be, given the ballots. This is written from the rules in NOTES.md,
// and closing.stet is proved against it, so don't merge the two. None of it ever runs.
part of state

// rules.stet has `stet prove` show that no change can make this false.
pub spec fn State.results_are_true(self) -> Bool {
  every key: (Text, Int) {
    if @results.row(key) is some(saved) { @is_true_result(key.0, key.1, saved) }
  }
}

pub proof fn a_new_server_has_true_results() { claim State {}.results_are_true() }

pub spec fn State.is_true_result(self, song_id: Text, week: Int, saved: Result) -> Bool {
  @is_true_tally(song_id, week, saved.tally)
    and @is_last_answered_before(song_id, week, saved.comparison?.week)
    and if saved.comparison is some(comparison) {
      @are_true_shifts(song_id, comparison.week, week, comparison.shifts)
    }
}

// Each total is the number of listeners who gave just that answer.
pub spec fn State.is_true_tally(self, song_id: Text, week: Int, tally: Tally) -> Bool {
  every answer: Answer {
    tally.count(answer) == @voters(week).count(id => @said(week, id, song_id) == answer)
  }
}

// Each shift is the number of listeners who gave the first answer then, and the second now.
pub spec fn State.are_true_shifts(
  self,
  song_id: Text,
  then: Int,
  now: Int,
  shifts: Shifts,
) -> Bool {
  every first: Answer {
    every second: Answer {
      shifts.from(first).count(second) == @voters(now)
        .count(id => @said(then, id, song_id) == first and @said(now, id, song_id) == second)
    }
  }
}

// `last` is the last week before `week` in which anyone answered for the song, or none if there's
// no such week.
pub spec fn State.is_last_answered_before(self, song_id: Text, week: Int, last: Int?) -> Bool {
  (if last is some(found) { found < week and @was_answered(song_id, found) }) and every other: Int {
    if other < week and @was_answered(song_id, other) { last is some(found) and other <= found }
  }
}

pub spec fn State.was_answered(self, song_id: Text, week: Int) -> Bool {
  @results.row((song_id, week)) is some(saved)
    and saved.tally.unknown + saved.tally.like + saved.tally.tired + saved.tally.dislike > 0
}

// A listener's answer for a song in a week.
pub spec fn State.said(self, week: Int, listener: Text, song_id: Text) -> Answer? {
  @ballot(week, listener)?.answers.get(song_id)
}

pub spec fn State.ballot(self, week: Int, listener: Text) -> Ballot? {
  stored = try @ballots.row((week, listener))
  try stored.read(private_rows.read_as(stored.owner))
}

// Everyone who has a ballot in that week, once each.
pub spec fn State.voters(self, week: Int) -> [Text] {
  opaque

  claim result.all_distinct(id => id)
  claim every id: Text { result.has(id) == (@ballots.row((week, id)) is not none) }

  @ballots.entries().filter(entry => entry.0.0 == week).map(entry => entry.0.1)
}

// ## The brief's two rules, in terms of the ballots

pub proof fn a_song_that_few_know_gets_more_time(db: State, song_id: Text, week: Int) {
  require db.results_are_true()

  spec answering = db.voters(week).count(id => db.said(week, id, song_id) is not none)
  spec knowing =
    db.voters(week).count(id => db.said(week, id, song_id) is some(:like | :tired | :dislike))
  claim if db.results.row((song_id, week)) is some(saved) and 2 * knowing < answering {
    advice.advise(saved.tally) == :more_time
  }

  voters = db.voters(week)
  unknowing = voters.count(id => db.said(week, id, song_id) == :unknown)
  liking = voters.count(id => db.said(week, id, song_id) == :like)
  tired = voters.count(id => db.said(week, id, song_id) == :tired)
  disliking = voters.count(id => db.said(week, id, song_id) == :dislike)
  prove knowing == liking + tired + disliking
  prove answering == knowing + unknowing
  if db.results.row((song_id, week)) is some(saved) {
    prove saved.tally.count(:unknown) == unknowing and saved.tally.count(:like) == liking
    prove saved.tally.count(:tired) == tired and saved.tally.count(:dislike) == disliking
  }
}

// Only those who said that they dislike a song count as disliking it, or can get it dropped.
pub proof fn only_dislike_counts_as_dislike(db: State, song_id: Text, week: Int) {
  require db.results_are_true()

  spec disliking = db.voters(week).count(id => db.said(week, id, song_id) == :dislike)
  spec liking = db.voters(week).count(id => db.said(week, id, song_id) == :like)
  claim if db.results.row((song_id, week)) is some(saved) {
    saved.tally.dislike == disliking and (advice.advise(saved.tally) != :drop or disliking > liking)
  }
}
