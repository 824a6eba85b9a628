// These tests break each rule in `State.rules` on purpose. The mutations never do, so nothing else
// would notice if a rule were weakened or removed.

const midnight = Song { title: "Minuit", artist: "Les Ondes" }

fn sample_state() -> State {
  var sample = State {}
  sample.songs.insert("minuit", midnight)
  sample
}

// Returns whether the rules let this user make the edit. Pia is the programmer.
fn is_allowed(user_id: Str, make_edit: fn(edit State)) -> Bool {
  role = if user_id == "pia" { Role.programmer } else { Role.listener }
  before = sample_state()
  var after = copy before, tx = saved_state.fake_tx(user_id, Moment.epoch(), role.rank())
  make_edit(edit after)
  saved_state.run_rules(before, after, edit tx)
  tx.broken_rule is none
}

test "only a programmer can set someone else's name" {
  expect is_allowed(each("ann", "pia"), db => db.names.put("ann", "Ann"))
  expect not is_allowed("bo", db => db.names.put("ann", "Ann"))
}

test "only a programmer can change the songs" {
  renamed = Song { ..midnight, title: "Midi" }
  expect is_allowed("pia", db => db.songs.put("minuit", renamed))
  expect not is_allowed("ann", db => db.songs.put(each("minuit", "midi"), renamed))
}
