// The rules that every change to the saved data has to follow. state.tests breaks each on purpose.
part of state

pub State is saved_state.Stored {
  keeps_members = true
  keeps_jobs = true
  keeps_files = true
  staff_role = Role.programmer.rank()  // The lowest rank for an export that takes `Staff`.

  // This runs after every change, whichever mutation, job or sign-up made it. If a rule is broken,
  // nothing is saved. Each `proved require` has `stet prove` show that no change can break one.
  fn rules(before: State, after: State, edit tx: saved_state.Tx) {
    State {
      names,
      songs,
      lineup,
      weeks,
      ballots,
      results,
      reminders,
      decisions,
      undos,
      invited_before_admin_left,
    } = after

    is_programmer = tx.role >= Role.programmer.rank()

    // ## People

    only_own_name = names.all_changes(before.names, (member_id, _, _) => member_id == tx.user_id)
    kept_names =
      tx.keeps_rule("only a programmer can set someone else's name", only_own_name or is_programmer)
    proved require kept_names

    only_own_reminder = reminders.all_changes(before.reminders, (id, _, _) => id == tx.user_id)
    kept_reminders = tx.keeps_rule("nobody can ask for someone else's reminders", only_own_reminder)
    proved require kept_reminders

    same_invitations =
      invited_before_admin_left.all_changes(before.invited_before_admin_left, (_, _, _) => false)
    kept_invitations = tx.keeps_rule(
      "only a programmer can change who was invited before an admin left",
      same_invitations or is_programmer,
    )
    proved require kept_invitations

    // ## Songs

    same_songs = songs.all_changes(before.songs, (_, _, _) => false)
      and lineup.all_changes(before.lineup, (_, _, _) => false)
    kept_songs =
      tx.keeps_rule("only a programmer can change the songs", same_songs or is_programmer)
    proved require kept_songs

    // Songs that already match can still be changed in other ways.
    no_namesakes = songs.all_changes(before.songs, (id, old_song, new_song) => {
      song = new_song else return true
      old_song?.name() == song.name() or not after.has_namesake(id, song)
    })

    kept_apart = tx.keeps_rule("no new or changed name matches another song's", no_namesakes)
    proved require kept_apart

    has_room = lineup.size() <= max(max_songs_a_week, before.lineup.size())
    kept_room = tx.keeps_rule("the line-up never outgrows a week's list", has_room)
    proved require kept_room

    // ## Weeks

    // A song that was listed twice would be asked about twice, and its week could never be counted.
    fair_lists = weeks.all_new_values(
      before.weeks,
      week => week.songs,
      ids => {
        1 <= ids.size <= max_songs_a_week and Set.of(ids).size == ids.size
      },
    )

    kept_fair_lists = tx.keeps_rule("a week's list has 1 to 40 different songs", fair_lists)
    proved require kept_fair_lists

    // The server itself closes a week whose deadline has passed.
    only_expiry = weeks.all_changes(before.weeks, (_, old_week, new_week) => {
      old_week is some(week)
        and tx.now >= week.closes_at
        and new_week == Week { ..week, is_closed: true }
    })

    kept_weeks =
      tx.keeps_rule("only a programmer can open or change a week", only_expiry or is_programmer)
    proved require kept_weeks

    one_at_a_time = weeks.all_changes(before.weeks, (number, old_week, _) => {
      old_week is not none or number == 1 or weeks.get(number - 1)?.is_closed == true
    })

    kept_one_at_a_time = tx.keeps_rule("a week opens after the last has closed", one_at_a_time)
    proved require kept_one_at_a_time

    same_lists = weeks.all_changes(before.weeks, (_, old_week, new_week) => {
      old_week is none or new_week?.songs == old_week?.songs
    })

    kept_lists = tx.keeps_rule("a week's list never changes", same_lists)
    proved require kept_lists

    same_names = songs.all_changes(before.songs, (id, old_song, new_song) => {
      (some(was), some(song)) = (old_song, new_song) else return true
      before.weeks_asked(id).all(week => song.name_in(week) == was.name_in(week))
    })

    kept_same_names = tx.keeps_rule("the names on a week's list never change", same_names)
    proved require kept_same_names

    stays_closed = weeks.all_changes(before.weeks, (_, old_week, new_week) => {
      week = old_week else return true
      week.is_open_at(tx.now) or new_week == Week { ..week, is_closed: true }
    })

    kept_closed = tx.keeps_rule("a closed week never reopens", stays_closed)
    proved require kept_closed

    // ## Answers

    // A change that's made by a visitor or a job has no user's id.
    is_listener = tx.user_id != "" and not is_programmer
    only_own = ballots.all_changes(before.ballots, (key, _, ballot) => {
      is_listener and key.1 == tx.user_id and (ballot is none or ballot?.owner == tx.user_id)
    })

    kept_own = tx.keeps_rule("only a listener answers, and only for themselves", only_own)
    proved require kept_own

    in_time = ballots.all_changes(before.ballots, (key, _, _) => {
      weeks.get(key.0) is some(week) and week.is_open_at(tx.now)
    })

    kept_locked = tx.keeps_rule("answers lock when the week closes", in_time)
    proved require kept_locked

    // This is proved as a part of `is_consistent`, since it depends on the ballot's other answers.
    only_listed = ballots.all_changes(before.ballots, (key, _, ballot) => {
      stored = ballot else return true
      weeks.get(key.0) is some(week)
        and stored.read(private_rows.read_as(stored.owner)) is some(given)
        and given.answers.all((song_id, _) => week.songs.has(song_id))
    })

    tx.guard_rule("an answer is for a song on that week's list", only_listed)

    // ## Totals

    same_results = results.all_old_rows(before.results, _ => false)
    kept_results = tx.keeps_rule("a week's totals never change", same_results)
    proved require kept_results

    counted_at_close = results.all_changes(before.results, (key, _, _) => {
      before.weeks.get(key.1)?.is_closed == false and weeks.get(key.1)?.is_closed == true
    })

    kept_counted = tx.keeps_rule("a week is only counted as it closes", counted_at_close)
    proved require kept_counted

    // ## Decisions

    same_places = decisions.all_changes(before.decisions, (_, _, _) => false)
    kept_places = tx.keeps_rule("only a programmer can decide", same_places or is_programmer)
    proved require kept_places

    only_added = decisions.all_changes(before.decisions, (id, _, _) => {
      (earlier, later) = (before.decisions_on(id), after.decisions_on(id))
      if songs.has(id) {
        earlier.size <= later.size and later[..earlier.size] == earlier
      } else {
        later.is_empty()
      }
    })

    kept_decisions = tx.keeps_rule("a decision stays for as long as its song", only_added)
    proved require kept_decisions

    same_undos = undos.all_changes(before.undos, (_, _, _) => false)
    kept_undoers = tx.keeps_rule("only a programmer can undo", same_undos or is_programmer)
    proved require kept_undoers

    one_step = undos.all_changes(before.undos, (id, _, _) => {
      (earlier, later) = (before.undos_on(id), after.undos_on(id))
      if songs.has(id) {
        before.can_undo(id) and later == earlier + [Int(before.decisions_on(id).size)]
      } else {
        later.is_empty()
      }
    })

    kept_undos = tx.keeps_rule("an undo is final, and is of a decision that allows it", one_step)
    proved require kept_undos

    // This depends on the line-up's songs, so it's proved below, of consistent rows.
    none_barred = weeks.all_changes(before.weeks, (number, old_week, new_week) => {
      (none, some(week)) = (old_week, new_week) else return true
      week.songs.all(id => after.may_list(id, number))
    })

    tx.guard_rule("no week opens with a song that's dropped or sitting out its rest", none_barred)

    // ## Rows that agree

    // Only the tests that break a rule on purpose skip the proof.
    if not tx.skips_proof {
      proved require if before.is_consistent() { after.is_consistent() }
      proved require if before.is_consistent() { none_barred }

      // Every saved total and shift is the count of the ballots. This isn't also checked as the
      // server runs, which would count each week twice.
      prove if before.is_consistent() { counts_truly(before, after) }
      proof if before.is_consistent() and before.results_are_true() {
        results_stay_true(before, after)
      }

      proved require if before.is_consistent() and before.results_are_true() {
        after.results_are_true()
      }
    }
  }

  // These are tested after every change too, and on all the rows when a new release starts.
  fn invariants(before: State, after: State, edit checks: saved_state.Checks) {
    State { songs, lineup, weeks, results, .. } = after

    // This too is proved as a part of `is_consistent`.
    songs_exist = weeks.all_new_values(
      before.weeks,
      week => week.songs,
      ids => ids.all(id => songs.has(id)),
    )
      and lineup.all_changes(before.lineup, (id, _, entry) => entry is none or songs.has(id))
      and songs.all_changes(before.songs, (id, _, song) => {
        song is not none or (after.times_asked(id) == 0 and not lineup.has(id))
      })

    checks.guard_rule("every song on a list is in the library", songs_exist)

    all_counted = weeks.all_changes(before.weeks, (number, _, new_week) => {
      week = new_week else return true
      not week.is_closed or week.songs.all(id => results.has((id, number)))
    })

    kept_all_counted = checks.keeps_rule("each song of a closed week has a result", all_counted)
    proved require kept_all_counted

    only_asked = results.all_changes(before.results, (key, _, _) => {
      weeks.get(key.1) is some(week) and week.is_closed and week.songs.has(key.0)
    })

    kept_only_asked = checks.keeps_rule("a result is for a song of a closed week", only_asked)
    proved require kept_only_asked
  }
}
