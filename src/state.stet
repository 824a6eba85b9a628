// What the server saves, and the rules that it follows. Rows are held in memory, and each change is
// synced to a log on disk before the reply is sent.
import unicode
import server/backend_uploads { SavedFile }
import server/members
import server/private_rows { Private }
import server/saved_state
import server/store
import ../share/answers { Answer, Tally }
import ../share/shifts { Comparison }
import ./roles { Role }

// A form shows the message that follows each `where`.
pub type UserName = Text
  where not it.is_blank() and it.char_count() <= 100, "Enter a name of up to 100 characters."

pub type Title = Text
  where not it.is_blank() and it.char_count() <= 120, "Enter a title of up to 120 characters."

pub type Artist = Text
  where not it.is_blank() and it.char_count() <= 120, "Enter an artist of up to 120 characters."

pub data Song { title: Title, artist: Artist, excerpt: SavedFile? = none }

// A song that was entered twice would have its history split, so spellings that only differ in case
// or spacing count as one.
pub fn Song.name_key(self) -> (Text, Text) { (unicode.name_key(@artist), unicode.name_key(@title)) }

pub data SongIndexes { name: store.Index<(Text, Text)> }

pub SongIndexes is store.Indexes<Text, Song> {
  fn add_keys(edit self, _id: Text, song: Song) { @name.add_unique(song.name_key()) }
}

// `songs` has ids. `is_closed` is set just after `closes_at`, when the answers are counted.
pub data Week { songs: List<Text>, opened_at: Moment, closes_at: Moment, is_closed: Bool = false }

pub fn Week.is_open_at(self, now: Moment) -> Bool {
  // The rules and the code both call this, so only this claim would notice a mistake in it.
  claim result == not (@is_closed or now >= @closes_at)

  not @is_closed and now < @closes_at
}

pub data WeekIndexes { closes: store.Due, song: store.Index<Text> }

pub WeekIndexes is store.Indexes<Int, Week> {
  fn add_keys(edit self, _number: Int, week: Week) {
    if not week.is_closed { @closes.add(week.closes_at) }
    for song_id in week.songs { @song.add(song_id) }
  }
}

// One listener's answers in one week, by song id.
pub data Ballot { answers: Map<Text, Answer> = Map() }

// The week's number, and the listener's id.
pub type BallotKey = (Int, Text)

// What the panel said of one song in one week. It's saved as the week closes, and names nobody.
pub data Result { tally: Tally, comparison: Comparison? = none }

pub type State {
  pub names: store.Table<Text, UserName> = store.Table(),  // by user id
  pub songs: store.Table<Text, Song, store.InMemory, SongIndexes> = store.Table(),  // by id
  pub lineup: store.Table<Text, ()> = store.Table(),  // the ids of the next week's songs
  pub weeks: store.Table<Int, Week, store.InMemory, WeekIndexes> = store.Table(),  // from 1
  pub ballots: store.Table<BallotKey, Private<Ballot>> = store.Table(),
  pub results: store.Table<(Text, Int), Result> = store.Table(),  // by song and week
  pub reminders: store.Table<Text, ()> = store.Table(),           // the ids of those who want them
}

// The number of the last week that opened, or 0 if none has.
pub fn State.latest_week(self) -> Int { @weeks.size() }

// For a song that's on a week's list, or in the line-up.
pub fn State.listed_song(self, id: Str) -> Song {
  @songs.get(id) else panic("a song that's on a list is never removed")
}

// How many listeners have answered anything in a week.
pub fn State.turnout(self, week: Int) -> Int { @ballots.count_under(week) }

// The last closed week in which anyone answered for this song, and what they said.
pub fn State.latest_result(self, song_id: Str) -> (Int, Result)? {
  for row in @results.all().under(song_id).reversed() {
    if row.value().tally.answered() > 0 { return (row.key().1, row.value()) }
  }

  none
}

// How many weeks have had this song on their list.
pub fn State.times_asked(self, song_id: Str) -> Int { @weeks.count_by(it => it.song, song_id) }

pub State is store.Tables

pub const database = saved_state.Database<State>.new()

// Users sign in with an email address that they've shown is theirs. Their session is in a cookie.
pub const store_options: saved_state.Options = saved_state.Options {
  members: members.Options {
    token_transport: :cookie,
    names: :confirmed_emails,
    // So that an admin who leaves can be removed by another.
    top_role: Role.admin.rank(),
  },
}

pub State is saved_state.Stored {
  keeps_members = true
  keeps_jobs = true
  keeps_files = true
  staff_role = Role.programmer.rank()  // The lowest rank for an export that takes `Staff`.

  // This runs after every change, whichever mutation, job or sign-up made it. If a rule is broken,
  // nothing is saved. Each `proved require` has `stet prove` show that no change can break one.
  fn rules(before: State, after: State, edit tx: saved_state.Tx) {
    State { names, songs, lineup, weeks, ballots, results, reminders } = after
    is_programmer = tx.role >= Role.programmer.rank()

    only_own_name = names.all_changes(before.names, (member_id, _, _) => member_id == tx.user_id)
    tx.guard_rule("only a programmer can set someone else's name", only_own_name or is_programmer)

    only_own_reminder = reminders.all_changes(before.reminders, (id, _, _) => id == tx.user_id)
    tx.guard_rule("nobody can ask for someone else's reminders", only_own_reminder)

    same_songs = songs.all_changes(before.songs, (_, _, _) => false)
      and lineup.all_changes(before.lineup, (_, _, _) => false)
    kept_songs =
      tx.keeps_rule("only a programmer can change the songs", same_songs or is_programmer)
    proved require kept_songs

    // The server itself closes a week whose deadline has passed.
    only_expiry = weeks.all_changes(before.weeks, (_, old_week, new_week) => {
      old_week is some(week)
        and tx.now >= week.closes_at
        and new_week == Week { ..week, is_closed: true }
    })

    tx.guard_rule("only a programmer can open or change a week", only_expiry or is_programmer)

    one_at_a_time = weeks.all_changes(before.weeks, (number, old_week, _) => {
      old_week is not none or number == 1 or weeks.get(number - 1)?.is_closed == true
    })

    kept_one_at_a_time = tx.keeps_rule("a week opens after the last has closed", one_at_a_time)
    proved require kept_one_at_a_time

    same_lists = weeks.all_changes(before.weeks, (_, old_week, new_week) => {
      old_week is none or new_week?.songs == old_week?.songs
    })

    kept_lists = tx.keeps_rule("a week's list never changes", same_lists)
    proved require kept_lists

    stays_closed = weeks.all_changes(before.weeks, (_, old_week, new_week) => {
      week = old_week else return true
      week.is_open_at(tx.now) or new_week == Week { ..week, is_closed: true }
    })

    kept_closed = tx.keeps_rule("a closed week never reopens", stays_closed)
    proved require kept_closed

    only_own = ballots.all_changes(before.ballots, (key, _, ballot) => {
      not is_programmer and key.1 == tx.user_id and (ballot is none or ballot?.owner == tx.user_id)
    })

    kept_own = tx.keeps_rule("only a listener answers, and only for themselves", only_own)
    proved require kept_own

    in_time = ballots.all_changes(before.ballots, (key, _, _) => {
      weeks.get(key.0) is some(week) and week.is_open_at(tx.now)
    })

    kept_locked = tx.keeps_rule("answers lock when the week closes", in_time)
    proved require kept_locked

    only_listed = ballots.all_changes(before.ballots, (key, _, ballot) => {
      stored = ballot else return true
      weeks.get(key.0) is some(week)
        and stored.read(private_rows.read_as(stored.owner)) is some(given)
        and given.answers.all((song_id, _) => week.songs.has(song_id))
    })

    tx.guard_rule("an answer is for a song on that week's list", only_listed)

    same_results = results.all_old_rows(before.results, _ => false)
    kept_results = tx.keeps_rule("a week's totals never change", same_results)
    proved require kept_results

    counted_at_close = results.all_changes(before.results, (key, _, _) => {
      before.weeks.get(key.1)?.is_closed == false and weeks.get(key.1)?.is_closed == true
    })

    tx.guard_rule("a week is only counted as it closes", counted_at_close)
  }

  // These are tested after every change too, and on all the rows when a new release starts.
  fn invariants(before: State, after: State, edit checks: saved_state.Checks) {
    State { songs, lineup, weeks, .. } = after

    songs_exist = weeks.all_new_values(
      before.weeks,
      week => week.songs,
      ids => ids.all(id => songs.has(id)),
    )
      and lineup.all_changes(before.lineup, (id, _, entry) => entry is none or songs.has(id))
      and songs.all_changes(before.songs, (id, _, song) => {
        song is not none or (after.times_asked(id) == 0 and not lineup.has(id))
      })

    checks.guard_rule("every song on a list is in the library", songs_exist)
  }
}
