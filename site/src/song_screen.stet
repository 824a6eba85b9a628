// One song: its latest advice, its place, its history, and what a programmer can do with it.
import calls
import messages
import router
import widgets/dialog
import ../../src/lineup
import ../../src/song_history
import ../../src/songs { LibrarySong }
import ./advice_labels { AdviceChip, FadingMark }
import ./excerpt_editor { ExcerptEditor }
import ./layout { Shell }
import ./song_forms { LineupSwitch, RenameDialog }
import ./song_label { Record }
import ./song_place { SongPlace }
import ./song_story { SongStory }
import ./tally_views { FewAnswersMark, reason }
import ./week_labels { week_name }
import ../../share/advice

table Say                    | text: Literal? {
  in_lineup                  | `In the line-up`
  rename                     | `Correct the name`
  delete                     | `Delete`
  ask_to_delete(title: Text) | `Delete “{title}” from the library?`
  no_history                 | `This song's story begins when a week that has it on its list closes.`
}

Say is translated

view SongScreen(id: Text) at "/songs/{id}" in Shell {
  live history = await Server.song_history.get(id)
  live song = @history.song

  <title>{@song.name.title}</title>
  <header>
    <div class="sleeve">
      <Record name={@song.name}/>
      <hgroup><h1>{@song.name.title}</h1><p>{@song.name.artist}</p></hgroup>
    </div>
    <SongButtons song={@song}/>
  </header>
  if @history.weeks.last_where(week => week.tally.answered() > 0) is some(latest) {
    <div class="row latest">
      <AdviceChip advice={advice.advise(latest.tally)}/>
      <p>"{week_name(latest.dates.number)} · {reason(latest.tally)}"</p>
      if @song.is_fading { <FadingMark/> }
      <FewAnswersMark tally={latest.tally}/>
    </div>
  }
  <ExcerptEditor song={@song}/>
  <SongPlace song={@history.standing} made={@history.decisions} can_undo={@history.can_undo}/>
  if @history.weeks.is_empty() {
    <p class="empty">{say(:no_history)}</p>
  } else {
    <SongStory weeks={@history.weeks}/>
  }
}

view SongButtons(song: LibrarySong) {
  live shown_name = calls.deciding_on(song.name)
  var is_renaming = false

  action delete() {
    skip if running

    question = say(:ask_to_delete(song.name.title))
    if await dialog.confirm(question, accept: say(:delete), is_destructive: true) {
      await Server.songs.delete(song.id, @shown_name.seen)
      router.replace("/songs")
    }
  }

  <div class="row">
    <label><LineupSwitch song={song}/>{say(:in_lineup)}</label>
    <button on.click={@is_renaming = true}>{say(:rename)}</button>
    if song.times_asked == 0 { <button on.click={delete()}>{say(:delete)}</button> }
  </div>
  if @is_renaming {
    <RenameDialog song={song} on.close={@is_renaming = false}/>
  }
}
