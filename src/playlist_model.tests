// Runs random seasons on the server and on a plain model, which is written from README.md and
// NOTES.md. The model counts a rest down as weeks open, and forgets a song's weeks at each
// decision, where the server works both out from week numbers. For an undo, the model keeps a copy
// of the song that never got the decision. Don't share code between them.
import calls
import random
import server/scenarios { TestClient }
import ../share/places { Place, RestLength }
import ./helpers {
  accept_every_proposal, accept_proposal, add_to_lineup, give_answers, give_place, line_up,
  open_week, panel_of, signed_in, totaling, undo_last,
}
import ./lineup
import ./main { play }
import ./playlist { ProposedSong }
import ./weeks
import ./song_history
import ./songs

with scenarios

// What the panel may say of a song in a week, and the place that matches that week's advice.
table Mood | totals: Str | counts: Bool | is_little_known: Bool | place: Place {
  loved    | "5/3/1/1"   | true         | false                 | :heavy
  worn     | "0/7/3/0"   | true         | false                 | :resting
  disliked | "0/2/1/7"   | true         | false                 | :dropped
  divided  | "0/5/0/5"   | true         | false                 | :light
  unknown  | "6/0/0/4"   | true         | true                  | :light
  thin     | "0/9/0/0"   | false        | false                 | :heavy
  thin_new | "2/0/0/1"   | false        | true                  | :light
  silent   | "0/0/0/0"   | false        | false                 | :light
}

data ModelSong {
  id: Text,
  place: Place = :unplaced,
  is_lined_up: Bool = true,
  weeks_to_sit_out: Int = 0,
  awaits_retest: Bool = false,
  open_week_counts: Bool = false,
  counted: List<Place> = [],
  is_little_known: Bool = false,
  undecided: Box<ModelSong>? = none,
  was_taken_off: Bool = false,
}

fn ModelSong.decide(edit self, place: Place, weeks: Int) {
  @undecided = Box.of(ModelSong { ..self, undecided: none })
  @was_taken_off = @is_lined_up and place is :resting | :dropped
  (@place, @counted, @open_week_counts) = (place, [], false)
  @awaits_retest = place == :resting
  @weeks_to_sit_out = if place == :resting { weeks } else { 0 }
  if place is :resting | :dropped { @is_lined_up = false }
}

fn ModelSong.may_join(self) -> Bool { @place != :dropped and @weeks_to_sit_out == 0 }

fn ModelSong.undo(edit self) {
  undecided = @undecided.take() else return
  is_lined_up = (@is_lined_up or @was_taken_off) and undecided.may_join()
  self = ModelSong { ..undecided, is_lined_up }
}

fn ModelSong.open_week(edit self) {
  @undecided = none
  @open_week_counts = @is_lined_up
  if @is_lined_up { @awaits_retest = false }
  if @weeks_to_sit_out > 0 { @weeks_to_sit_out -= 1 }
  if @awaits_retest and @weeks_to_sit_out == 0 { @is_lined_up = true }
}

fn ModelSong.close_week(edit self, mood: Mood) {
  if edit @undecided is some(undecided) { undecided.close_week(mood) }
  if mood != :silent { @is_little_known = mood.is_little_known }
  if mood.counts and @open_week_counts { @counted.push(mood.place) }
}

fn ModelSong.proposal(self) -> Place? {
  [.., earlier, later] = @counted else return none
  if earlier != later or (later == @place and later != :resting) { return none }
  if @is_little_known and later != :light { none } else { later }
}

type Outcome = made | refused

fn attempt(change: fn() fails calls.CallError) -> Outcome {
  change() catch _ { return :refused }
  :made
}

fn compare(admin: TestClient, model: [ModelSong]) {
  library = admin.send(Server.songs.library())[..model.size]
  expect library.map(song => (song.place, song.is_in_lineup))
    == model.map(song => (song.place, song.is_lined_up))

  shown = admin.send(Server.playlist.get())
  expect shown.proposed.map(it => (it.song.id, it.proposal.place))
    == model.filter_map(song => (song.id, try song.proposal()))
  expect shown.placed.map(song => (song.id, song.rest?.stage == :due))
    == model
      .filter(song => song.place != :unplaced)
      .map(song => (song.id, song.awaits_retest and song.weeks_to_sit_out == 0))
}

// Some songs get a wrong place, which is undone at once, later or never.
fn slip_up(admin: TestClient, edit song: ModelSong, edit rng: random.Rng) {
  if rng.below(6) == 0 {
    place = Place.all[rng.below(5)]
    give_place(admin, song.id, place)
    song.decide(place, 4)
    if rng.below(2) == 0 and attempt(() => add_to_lineup(admin, song.id)) is :made {
      song.is_lined_up = true
    }
  }

  if rng.below(4) == 0 { return }
  expect admin.send(Server.song_history.get(song.id)).can_undo == (song.undecided is not none)
  expect (attempt(() => undo_last(admin, song.id)) is :made) == (song.undecided is not none)
  song.undo()
}

fn hold_meeting(
  admin: TestClient,
  edit model: List<ModelSong>,
  edit rng: random.Rng,
  has_slips: Bool,
) {
  for edit song in model {
    if has_slips { slip_up(admin, edit song, edit rng) }
    match rng.below(12) {
      0 => {
        (place, weeks) = (Place.all[rng.below(5)], 1 + rng.below(3))
        give_place(admin, song.id, place, RestLength.of(weeks))
        song.decide(place, weeks)
      }
      1 => {
        admin.send(Server.lineup.set_listed(song.id, false))
        song.is_lined_up = false
      }
      2..=6 => {
        expect (attempt(() => add_to_lineup(admin, song.id)) is :made) == song.may_join()
        if song.may_join() { song.is_lined_up = true }
      }
      else => {}
    }
  }

  compare(admin, model)
  if rng.below(4) > 0 { return }
  accept_every_proposal(admin)
  for edit song in model {
    if song.proposal() is some(place) { song.decide(place, 4) }
  }
}

// Some presses of "Accept" arrive after the week has closed. `earlier` is the model as it was
// shown.
fn accept_late(
  admin: TestClient,
  edit model: List<ModelSong>,
  edit rng: random.Rng,
  earlier: [ModelSong],
  shown: [ProposedSong],
) {
  for i in 0..model.size {
    pressed = shown.first_where(it => it.song.id == earlier[i].id) else continue
    if rng.below(2) == 0 { continue }
    stands =
      model[i].counted == earlier[i].counted and model[i].proposal() == pressed.proposal.place
    expect (attempt(() => accept_proposal(admin, pressed)) is :made) == stands
    if stands { model[i].decide(pressed.proposal.place, 4) }
  }
}

test "the playlist agrees with a plain model through random seasons" {
  set_time_limit(5m)
  play(() => {
    (admin, panel) = (signed_in("admin"), panel_of(10))

    // The last song is left alone, so that there's always a week to open.
    ids = line_up(admin, ["A", "B", "C", "D", "Refrain"])[..4]
    has_slips = each(false, true)
    var rng = random.new(each(1..=8)), model = ids.map(id => ModelSong { id })
    var moods = List.filled_by(4, _ => Mood.all[rng.below(5)])
    for week in 1..=16 {
      was_listed = model.map(song => song.is_lined_up)
      open_week(admin)
      for edit song in model { song.open_week() }
      hold_meeting(admin, edit model, edit rng, has_slips)
      (earlier, shown) = (copy model, admin.send(Server.playlist.get()).proposed)
      for i in 0..model.size {
        if not was_listed[i] { continue }
        if rng.below(4) == 0 { moods[i] = Mood.all[rng.below(5)] }
        mood = if rng.below(4) == 0 { Mood.all[5 + rng.below(3)] } else { moods[i] }
        give_answers(panel, week, ids[i], totaling(mood.totals))
        model[i].close_week(mood)
      }

      admin.send(Server.weeks.close_now(week))
      accept_late(admin, edit model, edit rng, earlier, shown)
      hold_meeting(admin, edit model, edit rng, has_slips)
    }
  })
}
