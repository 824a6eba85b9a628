// Why a result that was true when it was saved stays true.
part of state

// A change only adds true results, and leaves alone what they were counted from.
spec fn counts_truly(before: State, after: State) -> Bool {
  (every key: (Text, Int) {
    if before.results.row(key) is some(saved) {
      after.results.row(key) == saved
    } else if after.results.row(key) is some(saved) {
      before.is_true_result(key.0, key.1, saved) and before.weeks.row(key.1)?.is_closed == false
    }
  })
    and every key: BallotKey {
      identical(after.ballots.row(key), before.ballots.row(key))
        or after.weeks.row(key.0)?.is_closed == false
    }
}

proof fn results_stay_true(before: State, after: State) {
  require before.is_consistent(), after.is_consistent(), counts_truly(before, after)
  require before.results_are_true()
  claim after.results_are_true()

  prove every key: (Text, Int) {
    if after.results.row(key) is some(saved) { after.is_true_result(key.0, key.1, saved) }
  } by {
    if after.results.row(key) is some(saved) {
      result_stays_true(before, after, key.0, key.1, saved)
    }
  }
}

// A result only depends on the ballots of its week and earlier ones, and on the earlier results.
proof fn result_stays_true(before: State, after: State, song_id: Text, week: Int, saved: Result) {
  require before.is_true_result(song_id, week, saved)
  require every key: BallotKey {
    key.0 > week or identical(after.ballots.row(key), before.ballots.row(key))
  }

  require every other: Int {
    other >= week or after.results.row((song_id, other)) == before.results.row((song_id, other))
  }

  claim after.is_true_result(song_id, week, saved)

  prove every answer: Answer {
    saved.tally.count(answer)
      == after.voters(week).count(id => after.said(week, id, song_id) == answer)
  } by {
    same_count(
      before.voters(week),
      after.voters(week),
      id => before.said(week, id, song_id) == answer,
    )
    count_same(
      after.voters(week),
      id => before.said(week, id, song_id) == answer,
      id => after.said(week, id, song_id) == answer,
    )
  }

  if saved.comparison is some(comparison) {
    then = comparison.week
    prove every first: Answer {
      every second: Answer {
        comparison.shifts.from(first).count(second) == after.voters(week).count(
          id => after.said(then, id, song_id) == first and after.said(week, id, song_id) == second
        )
      }
    } by {
      same_count(
        before.voters(week),
        after.voters(week),
        id => before.said(then, id, song_id) == first and before.said(week, id, song_id) == second,
      )
      count_same(
        after.voters(week),
        id => before.said(then, id, song_id) == first and before.said(week, id, song_id) == second,
        id => after.said(then, id, song_id) == first and after.said(week, id, song_id) == second,
      )
    }
  }
}

// Two lists with no repeats have the same count, if they agree about the items that are counted.
pub proof fn same_count(some_ids: [Text], other_ids: [Text], is_counted: fn(Text) -> Bool) {
  require some_ids.all_distinct(id => id), other_ids.all_distinct(id => id)
  require every id in some_ids { not is_counted(id) or other_ids.has(id) }
  require every id in other_ids { not is_counted(id) or some_ids.has(id) }
  claim some_ids.count(is_counted) == other_ids.count(is_counted)

  pigeonhole(some_ids.filter(is_counted), id => id, other_ids.filter(is_counted))
  pigeonhole(other_ids.filter(is_counted), id => id, some_ids.filter(is_counted))
}
