// What the server saves, and the rules that it follows. Rows are held in memory, and each change is
// synced to a log on disk before the reply is sent.
import unicode
import server/members
import server/saved_state
import server/store
import ./roles { Role }

// A form shows the message that follows each `where`.
pub type UserName = Text
  where not it.is_blank() and it.char_count() <= 100, "Enter a name of up to 100 characters."

pub type Title = Text
  where not it.is_blank() and it.char_count() <= 120, "Enter a title of up to 120 characters."

pub type Artist = Text
  where not it.is_blank() and it.char_count() <= 120, "Enter an artist of up to 120 characters."

pub data Song { title: Title, artist: Artist }

// A song that was entered twice would have its history split, so spellings that only differ in case
// or spacing count as one.
pub fn Song.name_key(self) -> (Text, Text) { (unicode.name_key(@artist), unicode.name_key(@title)) }

pub data SongIndexes { name: store.Index<(Text, Text)> }

pub SongIndexes is store.Indexes<Text, Song> {
  fn add_keys(edit self, _id: Text, song: Song) { @name.add_unique(song.name_key()) }
}

pub type State {
  pub names: store.Table<Text, UserName> = store.Table(),                           // by user id
  pub songs: store.Table<Text, Song, store.InMemory, SongIndexes> = store.Table(),  // by id
}

pub State is store.Tables

pub const database = saved_state.Database<State>.new()

// Users sign in with an email address that they've shown is theirs. Their session is in a cookie.
pub const store_options: saved_state.Options = saved_state.Options {
  members: members.Options {
    token_transport: :cookie,
    names: :confirmed_emails,
    // So that an admin who leaves can be removed by another.
    top_role: Role.admin.rank(),
  },
}

pub State is saved_state.Stored {
  keeps_members = true
  keeps_jobs = true
  staff_role = Role.programmer.rank()  // The lowest rank for an export that takes `Staff`.

  // This runs after every change, whichever mutation, job or sign-up made it. If a rule is broken,
  // nothing is saved. Each `proved require` has `stet prove` show that no change can break one.
  fn rules(before: State, after: State, edit tx: saved_state.Tx) {
    State { names, songs } = after
    is_programmer = tx.role >= Role.programmer.rank()

    only_own_name = names.all_changes(before.names, (member_id, _, _) => member_id == tx.user_id)
    tx.guard_rule("only a programmer can set someone else's name", only_own_name or is_programmer)

    same_songs = songs.all_changes(before.songs, (_, _, _) => false)
    kept_songs =
      tx.keeps_rule("only a programmer can change the songs", same_songs or is_programmer)
    proved require kept_songs
  }
}
