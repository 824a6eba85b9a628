// What the server saves. Rows are held in memory, and each change is synced to a log on disk before
// the reply is sent. rules.stet says how they may change.
part consistency
part rules
part song_decisions
part true_results
part true_results_proofs

import unicode
import server/backend_uploads { SavedFile }
import server/members
import server/private_rows { Private }
import server/saved_state { Tx }
import server/store
import ../share/advice
import ../share/answers { Answer, Tally }
import ../share/limits { max_songs_a_week }
import ../share/places { Place, RestLength }
import ../share/shifts { Comparison, Shifts }
import ./roles { Role }

// A form shows the message that follows each `where`.
pub type UserName = Text
  where not it.is_blank() and it.char_count() <= 100, "Enter a name of up to 100 characters."

pub type Title = Text
  where not it.is_blank() and it.char_count() <= 120, "Enter a title of up to 120 characters."

pub type Artist = Text
  where not it.is_blank() and it.char_count() <= 120, "Enter an artist of up to 120 characters."

pub data SongName { title: Title, artist: Artist }

// A name that the panel was asked about, until `last_week`.
pub data FormerName { name: SongName, last_week: Int }

// The former names go from the oldest.
pub data Song {
  title: Title,
  artist: Artist,
  excerpt: SavedFile? = none,
  upload_count: Int = 0,
  former_names: List<FormerName> = [],
}

pub fn Song.name(self) -> SongName { SongName { title: @title, artist: @artist } }

// Each upload gives the song a new one, even of a file that it has had before.
pub fn Song.excerpt_version(self) -> Int? { @excerpt.map(_ => @upload_count) }

// For a week that lists the song, this is the name that it had when that week opened.
pub fn Song.name_in(self, week: Int) -> SongName {
  @former_names.first_where(former => week <= former.last_week)?.name else @name()
}

// Gives none if that week had the name that's `shown`.
pub fn Song.other_name_in(self, week: Int, shown: SongName) -> SongName? {
  name = @name_in(week)
  if name == shown { none } else { name }
}

// A song that was entered twice would have its history split, so spellings that only differ in
// case, in the kind of apostrophe, or in the white space between words count as one.
pub fn Song.name_key(self) -> (Text, Text) { (spelling_key(@artist), spelling_key(@title)) }

fn spelling_key(typed: Str) -> Text {
  key = unicode.name_key(typed).replace("’", "'").replace("‘", "'").replace("ʼ", "'")
  unicode.words(key).join(" ")
}

// `name` isn't unique, since songs that an earlier release saved may match.
pub data SongIndexes { name: store.Index<(Text, Text)> }

pub SongIndexes is store.Indexes<Text, Song> {
  fn add_keys(edit self, _id: Text, song: Song) { @name.add(song.name_key()) }
}

// `songs` has ids. `is_closed` is set just after `closes_at`, when the answers are counted.
pub data Week { songs: List<Text>, opened_at: Moment, closes_at: Moment, is_closed: Bool = false }

pub fn Week.is_open_at(self, now: Moment) -> Bool {
  // The rules and the code both call this, so only this claim would notice a mistake in it.
  claim result == not (@is_closed or now >= @closes_at)

  not @is_closed and now < @closes_at
}

pub data WeekIndexes { closes: store.Due, song: store.Index<Text> }

pub WeekIndexes is store.Indexes<Int, Week> {
  fn add_keys(edit self, _number: Int, week: Week) {
    claim every id in week.songs { @song.has(id) }

    if not week.is_closed { @closes.add(week.closes_at) }
    for song_id in week.songs { @song.add(song_id) }
  }
}

// One listener's answers in one week, by song id.
pub data Ballot { answers: Map<Text, Answer> = Map() }

// The week's number, and the listener's id.
pub type BallotKey = (Int, Text)

// What the panel said of one song in one week. It's saved as the week closes, and names nobody.
pub data Result { tally: Tally, comparison: Comparison? = none }

// What undoing a decision would do. It's `unavailable` for one that was made before there were
// undos, since nothing says whether that took its song off the line-up.
pub type UndoEffect = unavailable | restores_place | restores_place_and_lineup

// A programmer gave a song this place, at a time when `next_week` was the next to open.
pub data Decision {
  place: Place,
  rest_weeks: RestLength?,
  made_at: Moment,
  next_week: Int,
  undo_effect: UndoEffect,
} where (rest_weeks is not none) == (place == :resting)

pub Decision is store.Row {
  version = 2

  fn upgrade(take old: DecisionV1) -> Decision {
    Decision {
      place: old.place,
      rest_weeks: old.rest_weeks,
      made_at: old.made_at,
      next_week: old.next_week,
      undo_effect: match old.took_off_lineup {
        none => :unavailable
        some(false) => :restores_place
        some(true) => :restores_place_and_lineup
      },
    }
  }
}

// This is a Decision as earlier releases saved it. Only `upgrade` reads one.
data DecisionV1 {
  place: Place,
  rest_weeks: RestLength?,
  made_at: Moment,
  next_week: Int,
  took_off_lineup: Bool? = none,
} where (rest_weeks is not none) == (place == :resting)

pub DecisionV1 is store.Row

// The week after those that a rest sits out.
pub fn Decision.return_week(self) -> Int? {
  // The rules and the code both call this, so only this claim would notice a mistake in it.
  claim if @rest_weeks is some(length) { result == @next_week + length } else { result is none }

  @next_week + (try @rest_weeks)
}

pub type State {
  pub names: store.Table<Text, UserName> = store.Table(),  // by user id
  pub songs: store.Table<Text, Song, store.InMemory, SongIndexes> = store.Table(),  // by id
  pub lineup: store.Table<Text, ()> = store.Table(),  // the ids of the next week's songs
  pub weeks: store.Table<Int, Week, store.InMemory, WeekIndexes> = store.Table(),  // from 1
  pub ballots: store.Table<BallotKey, Private<Ballot>> = store.Table(),
  pub results: store.Table<(Text, Int), Result> = store.Table(),  // by song and week
  pub reminders: store.Table<Text, ()> = store.Table(),  // the ids of those who want them
  pub decisions: store.Table<Text, List<Decision>> = store.Table(),  // by song, from the oldest
  pub undos: store.Table<Text, List<Int>> = store.Table(),  // by song, as in a DecisionLog

  // The ids of those whose latest invitation was open when an admin was disabled or demoted.
  pub invited_before_admin_left: store.Table<Text, ()> = store.Table(),
}

// The number of the last week that opened, or 0 if none has.
pub fn State.latest_week(self) -> Int { @weeks.size() }

pub fn State.next_week(self) -> Int { @latest_week() + 1 }

// For a song that's on a week's list, or in the line-up.
pub fn State.listed_song(self, id: Str) -> Song {
  @songs.get(id) else panic("a song that's on a list is never removed")
}

// Whether the name of `song` matches that of a song with another id.
pub fn State.has_namesake(self, id: Str, song: Song) -> Bool {
  // The rules and the code both call this, so only this claim would notice a mistake in it.
  claim result == any other_id: Text {
    other_id != id and @songs.row(other_id)?.name_key() == song.name_key()
  }

  @songs.all_with_key(it => it.name, song.name_key()).keys().any(other_id => other_id != id)
}

// How many listeners have answered anything in a week.
pub fn State.turnout(self, week: Int) -> Int { @ballots.count_under(week) }

// The last closed week in which anyone answered for this song, and what they said.
pub fn State.latest_result(self, song_id: Str) -> (Int, Result)? {
  claim if result is some((week, saved)) {
    @results.row((song_id, week)) == saved and @was_answered(song_id, week)
  }

  claim every week: Int {
    if @was_answered(song_id, week) { result is some((latest, _)) and week <= latest }
  }

  for row in @results.all().under(song_id).reversed() {
    if row.value().tally.answered() > 0 { return (row.key().1, row.value()) }
  }

  none
}

// How many weeks have had this song on their list.
pub fn State.times_asked(self, song_id: Str) -> Int { @weeks.count_by(it => it.song, song_id) }

// Their numbers, from the first.
pub fn State.weeks_asked(self, song_id: Str) -> List<Int> {
  @weeks.all_with_key(it => it.song, song_id).keys()
}

pub State is store.Tables { invited_before_admin_left as "old_invitations" }

pub const database = saved_state.Database<State>.new()

// Users sign in with an email address that they've shown is theirs. Their session is in a cookie.
pub const store_options: saved_state.Options = saved_state.Options {
  members: members.Options {
    token_transport: :cookie,
    names: :confirmed_emails,
    // So that an admin who leaves can be removed by another.
    top_role: Role.admin.rank(),
  },
}
