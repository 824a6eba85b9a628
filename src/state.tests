// These tests break each rule in `State.rules` on purpose. The mutations never do, so nothing else
// would notice if a rule were weakened or removed.

const midnight = Song { title: "Minuit", artist: "Les Ondes" }

const start = Moment.epoch()
const deadline = start + 168h
const open_week = Week { songs: ["minuit"], opened_at: start, closes_at: deadline }
const closed_week = Week { ..open_week, is_closed: true }
const one_fan = Result { tally: Tally { like: 1 } }

const lightly = Decision {
  place: :light,
  rest_weeks: none,
  made_at: start,
  next_week: 1,
  undo_effect: :unavailable,
}

const undoable = Decision { ..lightly, next_week: 3, undo_effect: :restores_place }

// Week 1 has closed, and week 2 is open.
fn sample_state() -> State {
  var sample = State {}
  sample.songs.insert("minuit", midnight)
  sample.songs.insert("aube", Song { ..midnight, title: "Aube" })
  sample.weeks.insert(1, closed_week)
  sample.weeks.insert(2, open_week)
  for week in 1..=2 { sample.ballots.insert((week, "ann"), ballot("ann", :like)) }
  sample.results.insert(("minuit", 1), one_fan)
  sample.decisions.insert("aube", [lightly])
  for (id, newest) in [
    ("slip", undoable),
    ("undone", undoable),
    ("overtaken", Decision { ..undoable, next_week: 2 }),
    ("old", Decision { ..undoable, undo_effect: :unavailable }),
  ] {
    sample.songs.insert(id, Song { ..midnight, title: id })
    sample.decisions.insert(id, [lightly, newest])
  }

  sample.undos.insert("undone", [2])
  sample.invited_before_admin_left.insert("di", ())
  sample
}

fn ballot(owner: Str, answer: Answer, song_id: Str = "minuit") -> Private<Ballot> {
  var given = Ballot {}
  given.answers[song_id] = answer
  Private(owner, given)
}

// Returns the first rule that this user's edit breaks. Pia is the programmer.
fn broken_rule(user_id: Str, now: Moment = start, make_edit: fn(edit State)) -> Text? {
  role = if user_id == "pia" { Role.programmer } else { Role.listener }
  before = sample_state()
  var after = copy before, tx = saved_state.fake_tx(user_id, now, role.rank())
  make_edit(edit after)
  saved_state.run_rules(before, after, edit tx)
  tx.broken_rule.map(error => "{error.text()}")
}

fn is_allowed(user_id: Str, now: Moment = start, make_edit: fn(edit State)) -> Bool {
  broken_rule(user_id, now, make_edit) is none
}

// A bad edit often breaks two rules, and the second would hide a mistake in the first.
fn breaks(rule: Str, user_id: Str, now: Moment = start, make_edit: fn(edit State)) -> Bool {
  broken_rule(user_id, now, make_edit) == rule
}

fn renamed_after(last_week: Int) -> Song {
  Song {
    ..midnight,
    title: "Midi",
    former_names: [FormerName { name: midnight.name(), last_week }],
  }
}

fn close_second_week(edit db: State) {
  db.results.put(("minuit", 2), one_fan)
  db.weeks.put(2, closed_week)
}

test "only a programmer can set someone else's name" {
  rule = "only a programmer can set someone else's name"
  expect is_allowed(each("ann", "pia"), db => db.names.put("ann", "Ann"))
  expect breaks(rule, "bo", db => db.names.put("ann", "Ann"))
}

test "nobody can ask for someone else's reminders" {
  rule = "nobody can ask for someone else's reminders"
  expect is_allowed("ann", db => db.reminders.put("ann", ()))
  expect breaks(rule, each("bo", "pia"), db => db.reminders.put("ann", ()))
}

test "only a programmer can change who was invited before an admin left" {
  rule = "only a programmer can change who was invited before an admin left"
  expect is_allowed("pia", db => db.invited_before_admin_left.remove("di"))
  expect breaks(rule, each("di", ""), db => db.invited_before_admin_left.remove("di"))
  expect is_allowed("pia", db => db.invited_before_admin_left.put("ed", ()))
  expect breaks(rule, each("ed", ""), db => db.invited_before_admin_left.put("ed", ()))
}

test "only a programmer can change the songs" {
  rule = "only a programmer can change the songs"
  renamed = renamed_after(2)
  expect is_allowed("pia", db => db.songs.put("minuit", renamed))
  expect breaks(rule, "ann", db => db.songs.put(each("minuit", "midi"), renamed))
}

test "no new or changed name matches another song's" {
  rule = "no new or changed name matches another song's"
  twin = Song { ..midnight, artist: each("Les Ondes", "les  ondes") }
  expect breaks(rule, "pia", db => db.songs.put(each("aube", "midi"), twin))
}

test "only a programmer can change the line-up" {
  rule = "only a programmer can change the songs"
  expect is_allowed("pia", db => db.lineup.put("minuit", ()))
  expect breaks(rule, "ann", db => db.lineup.put("minuit", ()))
}

test "only a programmer can close a week early, or move its deadline" {
  rule = "only a programmer can open or change a week"
  expect is_allowed("pia", close_second_week)
  expect is_allowed("", deadline, close_second_week)
  expect breaks(rule, each("", "ann"), close_second_week)
  expect breaks(rule, "ann", db => db.weeks.put(2, Week { ..open_week, closes_at: deadline + 1h }))
}

test "a week opens after the last has closed" {
  rule = "a week opens after the last has closed"
  expect breaks(rule, "pia", db => db.weeks.put(each(3, 4), open_week))
  expect is_allowed("pia", db => {
    close_second_week(edit db)
    db.weeks.put(3, open_week)
  })
}

// Puts that many songs in the library, and returns their ids.
fn add_songs(edit db: State, count: Int) -> List<Text> {
  ids = List.filled_by(count, number => "song {number}")
  for id in ids { db.songs.put(id, Song { ..midnight, title: "Minuit {id}" }) }
  ids
}

fn open_third_week(edit db: State, songs: [Text]) {
  close_second_week(edit db)
  db.weeks.put(3, Week { ..open_week, songs })
}

test "the line-up never outgrows a week's list" {
  rule = "the line-up never outgrows a week's list"
  expect is_allowed("pia", db => for id in add_songs(edit db, 40) { db.lineup.put(id, ()) })
  expect breaks(rule, "pia", db => for id in add_songs(edit db, 41) { db.lineup.put(id, ()) })
}

test "a week's list has 1 to 40 different songs" {
  rule = "a week's list has 1 to 40 different songs"
  expect is_allowed("pia", db => open_third_week(edit db, add_songs(edit db, each(1, 40))))
  expect breaks(rule, "pia", db => open_third_week(edit db, add_songs(edit db, each(0, 41))))
  expect breaks(rule, "pia", db => open_third_week(edit db, ["minuit", "minuit"]))
}

test "a week's list never changes" {
  rule = "a week's list never changes"
  expect breaks(rule, "pia", db => db.weeks.put(2, Week { ..open_week, songs: ["midi"] }))
  expect breaks(rule, "pia", db => db.weeks.remove(2))
  expect not is_allowed("pia", db => db.weeks.put(2, Week { ..open_week, songs: [] }))
}

test "the names on a week's list never change" {
  rule = "the names on a week's list never change"
  expect breaks(rule, "pia", db => db.songs.put("minuit", Song { ..midnight, title: "MINUIT" }))
  expect breaks(rule, "pia", db => db.songs.put("minuit", Song { ..midnight, artist: "Zaz" }))
  expect breaks(rule, "pia", db => db.songs.put("minuit", renamed_after(1)))
  expect is_allowed("pia", db => db.songs.put("minuit", renamed_after(2)))

  invented = FormerName { name: SongName { title: "Midi", artist: "Zaz" }, last_week: 1 }
  expect breaks(rule, "pia", db => db.songs.put("minuit", Song {
    ..midnight,
    former_names: [invented],
  }))
}

test "a closed week never reopens, even one that hasn't been counted yet" {
  rule = "a closed week never reopens"
  extended = Week { ..open_week, closes_at: deadline + 1h }
  expect breaks(rule, "pia", db => db.weeks.put(1, open_week))
  expect is_allowed("pia", deadline - 1ms, db => db.weeks.put(2, extended))
  expect breaks(rule, "pia", deadline, db => db.weeks.put(2, extended))
}

test "every song on a list is in the library" {
  rule = "every song on a list is in the library"
  expect breaks(rule, "pia", db => db.songs.remove("minuit"))
  expect breaks(rule, "pia", db => db.lineup.put("midi", ()))
}

test "only a listener answers, and only for themselves" {
  rule = "only a listener answers, and only for themselves"
  expect is_allowed("ann", db => db.ballots.put((2, "ann"), ballot("ann", :tired)))
  expect breaks(rule, "bo", db => db.ballots.put((2, "ann"), ballot(each("ann", "bo"), :tired)))
  expect breaks(rule, "bo", db => db.ballots.put((2, "bo"), ballot("ann", :tired)))
  expect breaks(rule, each("bo", "pia", ""), db => db.ballots.remove((2, "ann")))
  expect breaks(rule, "pia", db => db.ballots.put((2, "pia"), ballot("pia", :like)))
  expect breaks(rule, "", db => db.ballots.put((2, ""), ballot("", :like)))
}

test "answers lock when the week closes" {
  rule = "answers lock when the week closes"
  expect is_allowed("ann", deadline - 1ms, db => db.ballots.put((2, "ann"), ballot("ann", :tired)))
  expect breaks(rule, "ann", deadline, db => db.ballots.put((2, "ann"), ballot("ann", :tired)))
  expect breaks(rule, "ann", db => db.ballots.put((each(1, 3), "ann"), ballot("ann", :tired)))
  expect breaks(rule, "ann", db => db.ballots.remove((1, "ann")))
}

test "an answer is for a song on that week's list" {
  rule = "an answer is for a song on that week's list"
  expect breaks(rule, "ann", db => db.ballots.put((2, "ann"), ballot("ann", :like, "midi")))
}

test "a week's totals never change" {
  rule = "a week's totals never change"
  expect breaks(rule, "pia", db => db.results.put(("minuit", 1), Result {
    tally: Tally { like: 9 },
  }))

  expect breaks(rule, "pia", db => db.results.remove(("minuit", 1)))
}

test "a week is only counted as it closes" {
  rule = "a week is only counted as it closes"
  expect breaks(rule, "pia", db => db.results.put(("minuit", 2), one_fan))
  expect breaks(rule, "pia", db => db.results.put(("midi", 1), one_fan))
}

test "a closed week has a result for each of its songs, and for no other" {
  expect breaks(
    "each song of a closed week has a result",
    "pia",
    db => db.weeks.put(2, closed_week),
  )
  expect breaks("a result is for a song of a closed week", "pia", db => {
    close_second_week(edit db)
    db.results.put(("midi", 2), one_fan)
  })
}

test "only a programmer can decide" {
  rule = "only a programmer can decide"
  expect is_allowed("pia", db => db.decisions.put("minuit", [lightly]))
  expect breaks(rule, each("ann", ""), db => db.decisions.put("minuit", [lightly]))
}

test "a decision stays for as long as its song" {
  rule = "a decision stays for as long as its song"
  heavily = Decision { ..lightly, place: :heavy }
  expect is_allowed("pia", db => db.decisions.put("aube", [lightly, heavily]))
  expect breaks(rule, "pia", db => db.decisions.put("aube", [heavily, lightly]))
  expect breaks(rule, "pia", db => db.decisions.put("aube", [heavily]))
  expect breaks(rule, "pia", db => db.decisions.remove("aube"))
  expect breaks(rule, "pia", db => db.decisions.put("midi", [lightly]))
  expect is_allowed("pia", db => {
    db.songs.remove("aube")
    db.decisions.remove("aube")
  })
}

test "only a programmer can undo" {
  rule = "only a programmer can undo"
  expect is_allowed("pia", db => db.undos.put("slip", [2]))
  expect breaks(rule, each("ann", ""), db => db.undos.put("slip", [2]))
}

test "an undo is final, and is of a decision that allows it" {
  rule = "an undo is final, and is of a decision that allows it"
  for id in ["overtaken", "old", "minuit", "midi"] {
    expect breaks(rule, "pia", db => db.undos.put(id, [2]))
  }

  expect breaks(rule, "pia", db => db.undos.put("slip", [1]))
  expect breaks(rule, "pia", db => db.undos.put("slip", [2, 1]))
  expect breaks(rule, "pia", db => db.undos.put("undone", [2, each(1, 2)]))
  expect breaks(rule, "pia", db => db.undos.remove("undone"))
  expect is_allowed("pia", db => {
    db.songs.remove("undone")
    db.decisions.remove("undone")
    db.undos.remove("undone")
  })
}

test "no week opens with a song that's dropped or sitting out its rest" {
  rule = "no week opens with a song that's dropped or sitting out its rest"
  rest = Decision { ..lightly, place: :resting, rest_weeks: 2 }
  expect is_allowed("pia", db => open_third_week_after(edit db, rest))
  for barring in [Decision { ..rest, rest_weeks: 3 }, Decision { ..lightly, place: :dropped }] {
    expect breaks(rule, "pia", db => open_third_week_after(edit db, barring))
  }
}

fn open_third_week_after(edit db: State, decision: Decision) {
  db.decisions.put("minuit", [decision])
  open_third_week(edit db, ["aube", "minuit"])
}
