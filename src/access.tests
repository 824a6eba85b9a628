import calls { Edit, Seen }
import server/access_test { Customer }
import server/request_search
import server/scenarios { Reply, TestClient, anonymous }
import server/two_worlds
import ../share/answers { Answer, Tally }
import ../share/places { Place }
import ./answering
import ./decisions
import ./excerpts
import ./helpers {
  add_song, give_place, invite, invited, joined, line_up, march, open_week, run_week, set_excerpt,
  signed_in, silent_upload, undo_last,
}
import ./main { play }
import ./people
import ./planning
import ./playlist
import ./proposals { CountedWeek, Proposal }
import ./reset
import ./songs
import ./state { SongName }
import ./weeks
import ./lineup

// This fails if a user can see or change what's another's, or use what's only for staff. It finds
// each export by itself, so only what the app is meant to share is listed here.
test "each route keeps users apart" with scenarios {
  set_time_limit(5m)
  access_test.run(play_with_open_week, set_up_users, [
    :shared("/_calls/account/join"),
    :shared("/_calls/reset/*"),
  ])
}

test "no request breaks a rule or panics" (seed: request_search.Seed) with scenarios {
  set_time_limit(10m)
  request_search.run(play_with_open_week, seed, set_up_users)
}

// The first test lets a `:shared` route send anything. This one plays a scene twice, changing only
// a secret, and fails if any route then sends an outsider something different.
test "only staff can tell what a member's email address is" with scenarios {
  set_time_limit(5m)
  two_worlds.run(play, worlds => {
    (admin, (bo, _)) = (signed_in("admin"), invited("bo"))
    _ = worlds.secretly_either(
      owner: admin,
      outsiders: [bo, anonymous()],
      () => admin.post_call(Server.people.invite("Ann", "ann@example.com", :listener)),
      () => admin.post_call(Server.people.invite("Ann", "amy@example.com", :listener)),
    )
    make_remaining_calls([bo, anonymous()])
  })
}

// Closing the week is meant to show its totals. The next test takes over from there.
test "while a week is open, nobody else can tell what a listener has answered" with scenarios {
  set_time_limit(5m)
  two_worlds.run(
    play,
    worlds => {
      (admin, ann, bo) = (signed_in("admin"), joined("ann"), joined("bo"))
      song = line_up(admin, ["Minuit"])[0]
      open_week(admin)
      _ = worlds.secretly_either(
        owner: ann,
        outsiders: [admin, bo, anonymous()],
        () => ann.post_call(Server.answering.set(song, 1, :like)),
        () => ann.post_call(Server.answering.set(song, 1, :dislike)),
      )
      make_remaining_calls([admin, bo, anonymous()])
    },
    except: ["POST /_calls/weeks/close_now"],
  )
}

// The totals are the same in both worlds, and only who gave which answer differs.
test "once a week has closed, nobody else can tell who said what" with scenarios {
  set_time_limit(5m)
  has_next_week = each(false, true)
  two_worlds.run(play, worlds => {
    (admin, panel, cy) = (signed_in("admin"), [joined("ann"), joined("bo")], joined("cy"))
    ids = line_up(admin, ["Minuit"])
    run_week(admin, panel, ids, ["??"])
    open_week(admin)
    _ = worlds.secretly_either(
      owner: panel[0],
      outsiders: [admin, cy, anonymous()],
      () => {
        panel[1].send(Server.answering.set(ids[0], 2, :dislike))
        panel[0].post_call(Server.answering.set(ids[0], 2, :like))
      },
      () => {
        panel[1].send(Server.answering.set(ids[0], 2, :like))
        panel[0].post_call(Server.answering.set(ids[0], 2, :dislike))
      },
    )
    admin.send(Server.weeks.close_now(2))
    if has_next_week { open_week(admin) }
    make_remaining_calls([admin, cy, anonymous()])
  })
}

test "a listener can't tell what the totals were" with scenarios {
  set_time_limit(5m)
  two_worlds.run(play, worlds => {
    (admin, ann, bo) = (signed_in("admin"), joined("ann"), joined("bo"))
    song = line_up(admin, ["Minuit"])[0]
    open_week(admin)
    bo.send(Server.answering.set(song, 1, :like))
    _ = worlds.secretly(
      owner: ann,
      outsiders: [bo, anonymous()],
      () => ann.post_call(Server.answering.set(song, 1, :dislike)),
    )
    admin.send(Server.weeks.close_now(1))
    make_remaining_calls([bo, anonymous()])
  })
}

// The test above ends with no week open, so it can't see totals that leak into the next week's
// order of songs or its refusals.
test "a listener can't tell what the totals were from the next week" with scenarios {
  set_time_limit(5m)
  two_worlds.run(play, worlds => {
    (admin, ann, bo) = (signed_in("admin"), joined("ann"), joined("bo"))
    ids = line_up(admin, ["Minuit", "Aube", "Midi", "Soir"])
    open_week(admin)
    _ = worlds.secretly_either(
      owner: ann,
      outsiders: [bo, anonymous()],
      () => answer_all(ann, ids, :like),
      () => answer_all(ann, ids, :dislike),
    )
    admin.send(Server.weeks.close_now(1))
    open_week(admin)
    bo.send(Server.answering.set(ids[0], 2, :tired))
    make_remaining_calls([bo, anonymous()])
  })
}

fn answer_all(listener: TestClient, song_ids: [Text], answer: Answer) -> Reply {
  for id in song_ids[1..] { listener.send(Server.answering.set(id, 1, answer)) }
  listener.post_call(Server.answering.set(song_ids[0], 1, answer))
}

test "nobody else can tell which listener has taken part" with scenarios {
  set_time_limit(5m)
  two_worlds.run(play, worlds => {
    (admin, ann, bo, cy) = (signed_in("admin"), joined("ann"), joined("bo"), joined("cy"))
    song = line_up(admin, ["Minuit"])[0]
    open_week(admin)
    _ = worlds.secretly_either(
      owner: ann,
      outsiders: [admin, cy, anonymous()],
      () => ann.post_call(Server.answering.set(song, 1, :like)),
      () => bo.post_call(Server.answering.set(song, 1, :like)),
    )
    make_remaining_calls([admin, cy, anonymous()])
  })
}

test "a listener can't tell that a song is in the line-up until its week opens" with scenarios {
  set_time_limit(5m)
  two_worlds.run(play, worlds => {
    (admin, ann) = (signed_in("admin"), joined("ann"))
    _ = line_up(admin, ["Minuit"])
    open_week(admin)
    _ = worlds.secretly(
      owner: admin,
      outsiders: [ann, anonymous()],
      () => admin.post_call(Server.lineup.add_new_song(SongName {
        title: "Inédit",
        artist: "Zoé",
      })),
    )
    make_remaining_calls([ann, anonymous()])
  })
}

test "a listener can't tell that a song has been renamed until the next week opens" with scenarios {
  set_time_limit(5m)
  two_worlds.run(play, worlds => {
    (admin, ann) = (signed_in("admin"), joined("ann"))
    ids = line_up(admin, ["Minuit"])
    run_week(admin, [copy ann], ids, ["D"])
    open_week(admin)
    change = Edit.of(
      SongName { title: "Minuit", artist: "Les Ondes" },
      SongName { title: "Inédit", artist: "Zoé" },
    )

    _ = worlds.secretly(
      owner: admin,
      outsiders: [ann, anonymous()],
      () => admin.post_call(Server.songs.rename(ids[0], change)),
    )
    make_remaining_calls([ann, anonymous()])
  })
}

test "a listener can't tell what has been decided until the next week opens" with scenarios {
  set_time_limit(5m)
  place = each(Place.heavy, Place.resting, Place.dropped)
  two_worlds.run(play, worlds => {
    (admin, ann) = (signed_in("admin"), joined("ann"))
    ids = line_up(admin, ["Minuit", "Aube"])
    run_week(admin, [copy ann], ids, ["D"])
    open_week(admin)
    _ = worlds.secretly(
      owner: admin,
      outsiders: [ann, anonymous()],
      () => admin.post_call(Server.decisions.decide(ids[0], Seen.of(0), place, none)),
    )
    make_remaining_calls([ann, anonymous()])
  })
}

test "a listener can't tell that a decision was undone until the next week opens" with scenarios {
  set_time_limit(5m)
  two_worlds.run(play, worlds => {
    (admin, ann) = (signed_in("admin"), joined("ann"))
    ids = line_up(admin, ["Minuit", "Aube"])
    run_week(admin, [copy ann], ids, ["D"])
    open_week(admin)
    give_place(admin, ids[0], :dropped)
    _ = worlds.secretly(
      owner: admin,
      outsiders: [ann, anonymous()],
      () => admin.post_call(Server.decisions.undo(ids[0], Seen.of(1))),
    )
    make_remaining_calls([ann, anonymous()])
  })
}

// two_worlds makes every other call by itself, but can't make up the arguments of these.
fn make_remaining_calls(outsiders: [TestClient]) {
  admin = signed_in("admin")
  song = add_song(admin, "Refrain")
  overview = admin.send(Server.planning.overview())
  open = overview.open_week?.dates.number else 1
  week = CountedWeek { number: 1, tally: Tally {} }
  proposal = Proposal { song_id: song, place: :dropped, earlier: week, later: week }
  for i, outsider in outsiders {
    _ = outsider.post_call(Server.weeks.open(overview.next_number, Seen.of([]), march(7)))
    _ = outsider.post_call(Server.weeks.set_last_day(open, Edit.of(march(7), march(8))))
    _ = outsider.post_call(Server.excerpts.set(song, silent_upload()))
    _ = outsider.post_call(Server.playlist.accept_all(Seen.of([])))
    _ = outsider.post_call(Server.playlist.accept(Seen.of(0), proposal))

    outsider.send(Server.reset.set_password(invite(admin, "guest{i}", :listener), "a-password"))
  }
}

// List what a lower role may use after `except`, so that a route that's added later is refused too.
const only_for_admins = """
  /_calls/people/* except /_calls/people/list /_calls/people/invite /_calls/people/withdraw
  /_calls/people/set_disabled /_calls/people/panel_size
  """

fn play_with_open_week(scene: fn()) {
  play(() => {
    admin = signed_in("admin")
    ids = line_up(admin, ["Minuit"])
    set_excerpt(admin, ids[0])
    run_week(admin, [], ids, [])
    open_week(admin)
    scene()
  })
}

// This is called for each of two users, on one server. If the test can't make an export work, it
// prints a line to add here, and a release waits for that.
fn set_up_users(name: Str) -> Customer {
  (user, signed_out, admin) = (joined(name), joined("old-{name}"), signed_in("admin"))
  expect signed_out.post("/_calls/sign_out", "").status() == 204
  ((clerk, _), (leaver, leaver_id)) =
    (invited("clerk-{name}", :programmer), invited("left-{name}", :programmer))

  set_excerpt(leaver, add_song(leaver, "Song of {name}"))
  give_place(admin, add_song(admin, "Rest of {name}"), :resting, 1)
  mistaken = add_song(admin, "Mistake of {name}")
  give_place(admin, mistaken, :dropped)
  undo_last(admin, mistaken)
  slip = SongName { title: "Slip of {name}", artist: "Les Ondes" }
  admin.send(Server.songs.delete(admin.send(Server.songs.add(slip)), Seen.of(slip)))
  _ = admin.send(Server.people.set_role(invited("promoted-{name}").1, :programmer))

  song = (admin.send(Server.answering.latest()) else panic("a week is open")).questions[0]
  user.send(Server.answering.set(song.song_id, 2, :like))
  _ = user.stream("/excerpts/{song.song_id}")

  Customer {
    people: [user],
    staff: [copy admin, copy clerk],  // They may see every user's data.
    staff_only: [
      "/_calls/decisions/*", "/_calls/excerpts/*", "/_calls/lineup/*", "/_calls/people/*",
      "/_calls/planning/*", "/_calls/playlist/*", "/_calls/results/*", "/_calls/song_history/*",
      "/_calls/songs/*", "/_calls/weeks/*",
    ],
    refused: [(signed_out, "/_calls/account/me"), (clerk, only_for_admins)],
    leavers: [(leaver, admin.new_call(Server.people.set_disabled(leaver_id, true)))],
  }
}
