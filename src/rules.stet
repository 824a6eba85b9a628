// The rules that every change to the saved data has to follow. state.tests breaks each on purpose.
//
// Each rule is a function, which `rules` or `invariants` calls. `guard_rule` tests it as the server
// runs. So does `keeps_rule`, and the `proved require` after that has `stet prove` show that no
// change can break it.
part of state

pub State is saved_state.Stored {
  keeps_members = true
  keeps_jobs = true
  keeps_files = true
  staff_role = Role.programmer.rank()  // The lowest rank for an export that takes `Staff`.

  // This runs after every change, whichever mutation, job or sign-up made it. If a rule is broken,
  // nothing is saved.
  fn rules(before: State, after: State, edit tx: Tx) {
    // A new table won't compile until it's listed here, as a reminder to give it rules.
    State {
      names: _,
      songs: _,
      lineup: _,
      weeks: _,
      ballots: _,
      results: _,
      reminders: _,
      decisions: _,
      undos: _,
      invited_before_admin_left: _,
    } = after

    only_programmers_name_others(before, after, edit tx)
    reminders_are_ones_own(before, after, edit tx)
    only_programmers_mark_invitations(before, after, edit tx)

    only_programmers_change_songs(before, after, edit tx)
    new_names_match_no_other(before, after, edit tx)
    lineup_fits_a_week(before, after, edit tx)

    lists_have_1_to_40_songs(before, after, edit tx)
    only_programmers_change_weeks(before, after, edit tx)
    weeks_open_one_at_a_time(before, after, edit tx)
    lists_never_change(before, after, edit tx)
    listed_names_never_change(before, after, edit tx)
    closed_weeks_stay_closed(before, after, edit tx)

    listeners_answer_for_themselves(before, after, edit tx)
    answers_lock_at_close(before, after, edit tx)
    answers_are_for_listed_songs(before, after, edit tx)

    totals_never_change(before, after, edit tx)
    weeks_are_counted_at_close(before, after, edit tx)
    results_are_the_ballots_count(before, after, tx)

    only_programmers_decide(before, after, edit tx)
    decisions_stay(before, after, edit tx)
    only_programmers_undo(before, after, edit tx)
    undos_are_final_and_allowed(before, after, edit tx)
    no_barred_song_is_listed(before, after, edit tx)

    // Only the tests that break a rule on purpose skip the proof. Keep this line here, since a
    // function only leaves its helpers' proofs to each change if it has a `proved require` itself.
    if not tx.skips_proof {
      proved require if before.is_consistent() { after.is_consistent() }
    }
  }

  // These are tested after every change too, and on all the rows when a new release starts.
  fn invariants(before: State, after: State, edit checks: saved_state.Checks) {
    // This is proved as a part of `is_consistent`.
    checks.guard_rule("every song on a list is in the library", listed_songs_exist(before, after))

    kept_all_counted = checks.keeps_rule(
      "each song of a closed week has a result",
      closed_weeks_have_results(before, after),
    )
    proved require kept_all_counted

    kept_only_closed = checks.keeps_rule(
      "a result is for a song of a closed week",
      results_are_for_closed_weeks(before, after),
    )
    proved require kept_only_closed
  }
}

fn is_by_programmer(tx: Tx) -> Bool { tx.role >= Role.programmer.rank() }

// No row was added, edited or removed. `all_changes` only asks about those that were.
fn is_unchanged<K: store.SavedKey, V: Copy + Owned + Equal, By: store.Indexes<K, V>>(
  before: store.Table<K, V, store.InMemory, By>,
  after: store.Table<K, V, store.InMemory, By>,
) -> Bool {
  after.all_changes(before, (_, _, _) => false)
}

// ## People

fn only_programmers_name_others(before: State, after: State, edit tx: Tx) {
  holds =
    after.names.all_changes(before.names, (id, _, _) => id == tx.user_id) or is_by_programmer(tx)
  kept = tx.keeps_rule("only a programmer can set someone else's name", holds)
  proved require kept
}

fn reminders_are_ones_own(before: State, after: State, edit tx: Tx) {
  holds = after.reminders.all_changes(before.reminders, (id, _, _) => id == tx.user_id)
  kept = tx.keeps_rule("nobody can ask for someone else's reminders", holds)
  proved require kept
}

fn only_programmers_mark_invitations(before: State, after: State, edit tx: Tx) {
  holds = is_unchanged(before.invited_before_admin_left, after.invited_before_admin_left)
    or is_by_programmer(tx)
  kept = tx.keeps_rule("only a programmer can change who was invited before an admin left", holds)
  proved require kept
}

// ## Songs

fn only_programmers_change_songs(before: State, after: State, edit tx: Tx) {
  holds = (is_unchanged(before.songs, after.songs) and is_unchanged(before.lineup, after.lineup))
    or is_by_programmer(tx)
  kept = tx.keeps_rule("only a programmer can change the songs", holds)
  proved require kept
}

// Songs that already match can still be changed in other ways.
fn new_names_match_no_other(before: State, after: State, edit tx: Tx) {
  holds = after.songs.all_changes(before.songs, (id, old_song, new_song) => {
    song = new_song else return true
    old_song?.name() == song.name() or not after.has_namesake(id, song)
  })

  kept = tx.keeps_rule("no new or changed name matches another song's", holds)
  proved require kept
}

fn lineup_fits_a_week(before: State, after: State, edit tx: Tx) {
  holds = after.lineup.size() <= max(max_songs_a_week, before.lineup.size())
  kept = tx.keeps_rule("the line-up never outgrows a week's list", holds)
  proved require kept
}

// ## Weeks

// A song that was listed twice would be asked about twice, and its week could never be counted.
fn lists_have_1_to_40_songs(before: State, after: State, edit tx: Tx) {
  holds = after.weeks.all_new_values(
    before.weeks,
    week => week.songs,
    ids => 1 <= ids.size <= max_songs_a_week and Set.of(ids).size == ids.size,
  )

  kept = tx.keeps_rule("a week's list has 1 to 40 different songs", holds)
  proved require kept
}

// The server itself closes a week whose deadline has passed.
fn only_programmers_change_weeks(before: State, after: State, edit tx: Tx) {
  only_expires = after.weeks.all_changes(before.weeks, (_, old_week, new_week) => {
    old_week is some(week)
      and tx.now >= week.closes_at
      and new_week == Week { ..week, is_closed: true }
  })

  holds = only_expires or is_by_programmer(tx)
  kept = tx.keeps_rule("only a programmer can open or change a week", holds)
  proved require kept
}

fn weeks_open_one_at_a_time(before: State, after: State, edit tx: Tx) {
  holds = after.weeks.all_changes(before.weeks, (number, old_week, _) => {
    old_week is not none or number == 1 or after.weeks.get(number - 1)?.is_closed == true
  })

  kept = tx.keeps_rule("a week opens after the last has closed", holds)
  proved require kept
}

fn lists_never_change(before: State, after: State, edit tx: Tx) {
  holds = after.weeks.all_changes(before.weeks, (_, old_week, new_week) => {
    old_week is none or new_week?.songs == old_week?.songs
  })

  kept = tx.keeps_rule("a week's list never changes", holds)
  proved require kept
}

fn listed_names_never_change(before: State, after: State, edit tx: Tx) {
  holds = after.songs.all_changes(before.songs, (id, old_song, new_song) => {
    (some(was), some(song)) = (old_song, new_song) else return true
    before.weeks_asked(id).all(week => song.name_in(week) == was.name_in(week))
  })

  kept = tx.keeps_rule("the names on a week's list never change", holds)
  proved require kept
}

fn closed_weeks_stay_closed(before: State, after: State, edit tx: Tx) {
  holds = after.weeks.all_changes(before.weeks, (_, old_week, new_week) => {
    week = old_week else return true
    week.is_open_at(tx.now) or new_week == Week { ..week, is_closed: true }
  })

  kept = tx.keeps_rule("a closed week never reopens", holds)
  proved require kept
}

// ## Answers

fn listeners_answer_for_themselves(before: State, after: State, edit tx: Tx) {
  // A change that's made by a visitor or a job has no user's id.
  is_listener = tx.user_id != "" and not is_by_programmer(tx)
  holds = after.ballots.all_changes(before.ballots, (key, _, ballot) => {
    is_listener and key.1 == tx.user_id and (ballot is none or ballot?.owner == tx.user_id)
  })

  kept = tx.keeps_rule("only a listener answers, and only for themselves", holds)
  proved require kept
}

fn answers_lock_at_close(before: State, after: State, edit tx: Tx) {
  holds = after.ballots.all_changes(before.ballots, (key, _, _) => {
    after.weeks.get(key.0) is some(week) and week.is_open_at(tx.now)
  })

  kept = tx.keeps_rule("answers lock when the week closes", holds)
  proved require kept
}

// This is proved as a part of `is_consistent`, since it depends on the ballot's other answers.
fn answers_are_for_listed_songs(before: State, after: State, edit tx: Tx) {
  holds = after.ballots.all_changes(before.ballots, (key, _, ballot) => {
    stored = ballot else return true
    after.weeks.get(key.0) is some(week)
      and stored.read(private_rows.read_as(stored.owner)) is some(given)
      and given.answers.all((song_id, _) => week.songs.has(song_id))
  })

  tx.guard_rule("an answer is for a song on that week's list", holds)
}

// ## Totals

// `all_old_rows` only asks about the rows that were edited or removed, so adding one is allowed.
fn totals_never_change(before: State, after: State, edit tx: Tx) {
  holds = after.results.all_old_rows(before.results, _ => false)
  kept = tx.keeps_rule("a week's totals never change", holds)
  proved require kept
}

fn weeks_are_counted_at_close(before: State, after: State, edit tx: Tx) {
  holds = after.results.all_changes(before.results, (key, _, _) => {
    before.weeks.get(key.1)?.is_closed == false and after.weeks.get(key.1)?.is_closed == true
  })

  kept = tx.keeps_rule("a week is only counted as it closes", holds)
  proved require kept
}

// This is only proved. To test it as the server runs too would count each week twice.
fn results_are_the_ballots_count(before: State, after: State, tx: Tx) {
  if not tx.skips_proof {
    prove if before.is_consistent() { counts_truly(before, after) }
    proof if before.is_consistent() and before.results_are_true() {
      results_stay_true(before, after)
    }

    proved require if before.is_consistent() and before.results_are_true() {
      after.results_are_true()
    }
  }
}

// ## Decisions

fn only_programmers_decide(before: State, after: State, edit tx: Tx) {
  holds = is_unchanged(before.decisions, after.decisions) or is_by_programmer(tx)
  kept = tx.keeps_rule("only a programmer can decide", holds)
  proved require kept
}

fn decisions_stay(before: State, after: State, edit tx: Tx) {
  holds = after.decisions.all_changes(before.decisions, (id, _, _) => {
    (earlier, later) = (before.decisions_on(id), after.decisions_on(id))
    if after.songs.has(id) {
      earlier.size <= later.size and later[..earlier.size] == earlier
    } else {
      later.is_empty()
    }
  })

  kept = tx.keeps_rule("a decision stays for as long as its song", holds)
  proved require kept
}

fn only_programmers_undo(before: State, after: State, edit tx: Tx) {
  holds = is_unchanged(before.undos, after.undos) or is_by_programmer(tx)
  kept = tx.keeps_rule("only a programmer can undo", holds)
  proved require kept
}

fn undos_are_final_and_allowed(before: State, after: State, edit tx: Tx) {
  holds = after.undos.all_changes(before.undos, (id, _, _) => {
    (earlier, later) = (before.undos_on(id), after.undos_on(id))
    if after.songs.has(id) {
      // This doesn't use DecisionLog's numbering, which it checks.
      newest_number = Int(before.decisions_on(id).size)
      before.can_undo(id) and later == earlier + [newest_number]
    } else {
      later.is_empty()
    }
  })

  kept = tx.keeps_rule("an undo is final, and is of a decision that allows it", holds)
  proved require kept
}

// This depends on the line-up's songs, so it's proved of consistent rows.
fn no_barred_song_is_listed(before: State, after: State, edit tx: Tx) {
  holds = after.weeks.all_changes(before.weeks, (number, old_week, new_week) => {
    (none, some(week)) = (old_week, new_week) else return true
    week.songs.all(id => after.may_list(id, number))
  })

  tx.guard_rule("no week opens with a song that's dropped or sitting out its rest", holds)
  if not tx.skips_proof {
    proved require if before.is_consistent() { holds }
  }
}

// ## Invariants

fn listed_songs_exist(before: State, after: State) -> Bool {
  State { songs, lineup, weeks, .. } = after
  weeks.all_new_values(before.weeks, week => week.songs, ids => ids.all(id => songs.has(id)))
    and lineup.all_changes(before.lineup, (id, _, entry) => entry is none or songs.has(id))
    and songs.all_changes(before.songs, (id, _, song) => {
      song is not none or (after.times_asked(id) == 0 and not lineup.has(id))
    })
}

fn closed_weeks_have_results(before: State, after: State) -> Bool {
  after.weeks.all_changes(before.weeks, (number, _, new_week) => {
    week = new_week else return true
    not week.is_closed or week.songs.all(id => after.results.has((id, number)))
  })
}

fn results_are_for_closed_weeks(before: State, after: State) -> Bool {
  after.results.all_changes(before.results, (key, _, _) => {
    after.weeks.get(key.1) is some(week) and week.is_closed and week.songs.has(key.0)
  })
}
