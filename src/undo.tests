// Undoing a decision, which decisions.stet does.
import calls { Seen }
import tasks
import test_tabs { css }
import server/scenarios { TestClient, anonymous, kill, start, wait }
import ../share/places { Place }
import ./decisions
import ./helpers {
  accept_every_proposal, accept_proposal, add_song, add_to_lineup, all_places, choose_place,
  give_answers, give_place, invited, joined, line_up, lined_up, march, open_week, panel_of,
  proposed, rest_of, run_totals, run_two_weeks, run_week, shown_count, shown_proposals, signed_in,
  table_rows, totaling, undo_last,
}
import ./lineup
import ./main { play }
import ./planning
import ./playlist
import ./rests { Rest }
import ./results
import ./songs
import ./state { SongName }
import ./weeks

with scenarios

// Accepts the proposals for the songs A to D, and returns their ids.
fn accept_four_proposals(programmer: TestClient) -> List<Text> {
  ids = run_two_weeks(programmer, panel_of(10), [:loved, :worn_out, :disliked, :unknown])
  accept_every_proposal(programmer)
  ids
}

test "a colleague undoes one decision of Accept all, once, and its proposal comes back" {
  play(() => {
    (admin, (colleague, _)) = (signed_in("admin"), invited("pia", :programmer))
    c = accept_four_proposals(admin)[2]
    reports = [1, 2].map(week => admin.send(Server.results.report(week)))
    undo_last(colleague, c)
    kill()
    start([])
    expect undo_last(admin, c) fails e and e.message == "That decision has already been undone."
    expect all_places(admin) == [:heavy, :resting, :unplaced, :light]
    expect proposed(admin) == ["C dropped 1 2"] and lined_up(admin) == ["A", "C", "D"]
    expect [1, 2].map(week => admin.send(Server.results.report(week))) == reports
  })
}

test "a rest is as it was after an undo, whether the song is sitting out, due or retested" {
  set_time_limit(5m)
  play(() => {
    admin = signed_in("admin")
    [_, b, c, _] = accept_four_proposals(admin) else never
    undo_last(admin, c)
    for _ in 3..=4 { run_week(admin, [], [], []) }
    give_place(admin, b, :heavy)
    undo_last(admin, b)
    expect rest_of(admin, b) == Rest { return_week: 7, stage: :sitting_out }
    run_week(admin, [], [], [])
    expect not lined_up(admin).has("B")

    open_week(admin)
    expect lined_up(admin).has("B")
    give_place(admin, b, :dropped)
    undo_last(admin, b)
    expect rest_of(admin, b) == Rest { return_week: 7, stage: :due } and lined_up(admin).has("B")

    admin.send(Server.weeks.close_now(6))
    open_week(admin)
    expect admin.send(Server.planning.overview()).open_week?.titles == ["A", "B", "C", "D"]
    give_place(admin, b, :resting)
    undo_last(admin, b)
    expect rest_of(admin, b) == Rest { return_week: 7, stage: :retested }
  })
}

test "the week that was open at the decision counts after an undo, unless the next has opened" {
  play(() => {
    (admin, panel) = (signed_in("admin"), panel_of(10))
    g = line_up(admin, ["G"])[0]
    run_totals(admin, panel, [g], ["0/8/1/1"])
    open_week(admin)
    give_place(admin, g, :light)
    give_answers(panel, 2, g, totaling("0/8/1/1"))
    admin.send(Server.weeks.close_now(2))
    expect proposed(admin) == []
    if each(false, true) {
      open_week(admin)
      expect undo_last(admin, g) fails e
        and e.message == "A week has opened since that decision, so it can't be undone."
      expect all_places(admin) == [:light] and proposed(admin) == []
    } else {
      undo_last(admin, g)
      expect all_places(admin) == [:unplaced] and proposed(admin) == ["G heavy 1 2"]
    }
  })
}

test "an undo is refused while the line-up has no room for the song that it would put back" {
  set_time_limit(5m)
  play(() => {
    admin = signed_in("admin")
    ids = List.filled_by(40, number => line_up(admin, ["Song {number}"])[0])
    give_place(admin, ids[0], :dropped)
    _ = line_up(admin, ["New"])
    expect undo_last(admin, ids[0]) fails e
      and e.message == "The line-up is full at 40 songs. Take one off first."
    expect all_places(admin)[0] == :dropped

    // These two need no room.
    for id in [copy ids[1], add_song(admin, "Unlisted")] {
      give_place(admin, id, if id == ids[1] { :heavy } else { :dropped })
      undo_last(admin, id)
    }

    admin.send(Server.lineup.set_listed(ids[1], false))
    undo_last(admin, ids[0])
    expect lined_up(admin).size == 40 and lined_up(admin).has("Song 0")
    expect all_places(admin).all(place => place == :unplaced)
  })
}

test "an undo that's too late, or is a second one, gets that reason even if the line-up is full" {
  set_time_limit(5m)
  play(() => {
    admin = signed_in("admin")
    [a, b, ..] = List.filled_by(40, number => line_up(admin, ["Song {number}"])[0]) else never
    give_place(admin, a, :dropped)
    give_place(admin, b, :heavy)
    undo_last(admin, b)
    _ = line_up(admin, ["New"])
    open_week(admin)
    expect undo_last(admin, a) fails e
      and e.message == "A week has opened since that decision, so it can't be undone."
    expect undo_last(admin, b) fails e and e.message == "That decision has already been undone."
  })
}

test "a song that was added under a mistaken place leaves the line-up if its old one bars it" {
  play(() => {
    admin = signed_in("admin")
    h = line_up(admin, ["H", "Refrain"])[0]
    barring = each(Place.dropped, Place.resting)
    give_place(admin, h, barring)
    give_place(admin, h, :heavy)
    add_to_lineup(admin, h)
    undo_last(admin, h)
    expect all_places(admin)[0] == barring
    open_week(admin)
    expect admin.send(Server.planning.overview()).open_week?.titles == ["Refrain"]
  })
}

test "an undo leaves alone what else was done to the line-up" {
  play(() => {
    admin = signed_in("admin")
    ids = line_up(admin, ["Taken off"]) + [add_song(admin, "Added")]
    for i, id in ids {
      give_place(admin, id, :heavy)
      admin.send(Server.lineup.set_listed(id, i == 1))
      undo_last(admin, id)
    }

    expect lined_up(admin) == ["Added"]
  })
}

test "undoing each Accept brings back both proposals, and only the song that it took off" {
  play(() => {
    admin = signed_in("admin")
    ids = run_two_weeks(admin, panel_of(10), [:loved, :disliked])
    admin.send(Server.lineup.set_listed(ids[0], false))
    for shown in admin.send(Server.playlist.get()).proposed { accept_proposal(admin, shown) }
    expect all_places(admin) == [:heavy, :dropped] and lined_up(admin) == []
    expect open_week(admin) fails e and e.message == "Put at least one song in the line-up."

    for id in ids { undo_last(admin, id) }
    expect proposed(admin) == ["A heavy 1 2", "C dropped 1 2"] and lined_up(admin) == ["C"]
  })
}

test "an undo goes back one step, and passes over decisions that were undone before" {
  play(() => {
    admin = signed_in("admin")
    j = add_song(admin, "J")
    expect undo_last(admin, j) fails e and e.message == "That song has no decision to undo."
    give_place(admin, j, :light)
    for slip in Place.all {
      give_place(admin, j, slip)
      expect all_places(admin) == [slip]
      undo_last(admin, j)
      expect undo_last(admin, j) fails e and e.message == "That decision has already been undone."
      expect all_places(admin) == [:light]
    }
  })
}

test "an undo or a decision is refused once someone else has decided or undone" {
  play(() => {
    admin = signed_in("admin")
    j = add_song(admin, "J")
    for place in [Place.light, :heavy] { give_place(admin, j, place) }
    seen = shown_count(admin, j)
    (decides, undoes, reason, place) = each(
      (true, false, "Someone has decided on that song", Place.heavy),
      (false, true, "Someone has undone that song's decision", Place.light),
      (true, true, "Someone has undone that song's decision", Place.heavy),
    )

    if decides { give_place(admin, j, :heavy) }
    if undoes { undo_last(admin, j) }
    expect admin.send(Server.decisions.undo(j, seen)) fails e and e.message.starts_with(reason)
    expect admin.send(Server.decisions.decide(j, seen, :dropped, none)) fails e
      and e.message.starts_with(reason)
    expect all_places(admin) == [place]
  })
}

test "Accept all is refused if an undo has brought back a proposal that it wasn't shown" {
  play(() => {
    admin = signed_in("admin")
    [a, _, c, _] = accept_four_proposals(admin) else never
    undo_last(admin, a)
    seen = shown_proposals(admin)
    undo_last(admin, c)
    expect admin.send(Server.playlist.accept_all(seen)) fails e
      and e.message.starts_with("The proposals have changed")

    give_place(admin, c, :light)
    give_place(admin, a, :dropped)
    undo_last(admin, a)
    admin.send(Server.playlist.accept_all(seen))
    expect all_places(admin) == [:heavy, :resting, :light, :light]
  })
}

test "when two undos race with a decision, only one of the three is made" {
  play(() => {
    simulate(only: [], () => {
      desks = List.filled_by(3, _ => signed_in("admin"))
      j = add_song(desks[0], "J")
      for place in [Place.light, :heavy] { give_place(desks[0], j, place) }
      seen = shown_count(desks[0], j)
      replies = tasks.map_index(desks.size, i => {
        if i > 0 { return desks[i].post_call(Server.decisions.undo(j, seen)) }
        desks[0].post_call(Server.decisions.decide(j, seen, :dropped, none))
      })

      expect replies.map(reply => reply.status()).sorted() == [200, 400, 400]
      expect all_places(desks[0])
        == [if replies[0].status() == 200 { Place.dropped } else { :light }]
    })
  })
}

test "when an undo races with a week's opening, the week asks about the song just if it was undone" {
  play(() => {
    simulate(only: [], () => {
      desks = List.filled_by(2, _ => signed_in("admin"))
      ids = line_up(desks[0], ["H", "Refrain"])
      give_place(desks[0], ids[0], :dropped)
      replies = tasks.map_index(desks.size, i => {
        if i == 0 {
          return desks[0].post_call(Server.decisions.undo(ids[0], Seen.of(1)))
        }

        desks[1].post_call(Server.weeks.open(1, Seen.of([copy ids[1]]), march(7)))
      })

      expect replies.map(reply => reply.status()).sorted() == [200, 400]
      is_undone = replies[0].status() == 200
      if is_undone { open_week(desks[1]) }
      titles = desks[0].send(Server.planning.overview()).open_week?.titles else []
      expect titles.has("H") == is_undone and (all_places(desks[0])[0] == :dropped) != is_undone
    })
  })
}

test "an undo is saved once and in full, even if the server crashes or its disk fails" {
  set_time_limit(5m)
  play(() => {
    admin = signed_in("admin")
    h = line_up(admin, ["H"])[0]
    for place in [Place.light, :dropped] { give_place(admin, h, place) }
    undoing = Server.decisions.undo(h, shown_count(admin, h))
    same_call = admin.with_header("idempotency-key", "undoing")
    _ = simulate(() => same_call.post_call(undoing))
    expect (all_places(admin)[0], lined_up(admin).size) is (:dropped, 0) | (:light, 1)
    same_call.send(undoing)
    expect all_places(admin) == [:light] and lined_up(admin) == ["H"]
  })
}

test "a listener or a visitor can't undo" {
  play(() => {
    admin = signed_in("admin")
    j = add_song(admin, "J")
    give_place(admin, j, :heavy)
    undoing = Server.decisions.undo(j, shown_count(admin, j))
    expect joined("ann").send(undoing) fails e and e.kind is :forbidden
    expect anonymous().send(undoing) fails e and e.kind is :signed_out
    expect all_places(admin) == [:heavy]
  })
}

test "a deleted song's undos go with it" {
  play(() => {
    admin = signed_in("admin")
    j = add_song(admin, "J")
    give_place(admin, j, :heavy)
    undo_last(admin, j)
    admin.send(Server.songs.delete(j, Seen.of(SongName { title: "J", artist: "Les Ondes" })))
    expect scenarios.stored_rows("undos").is_empty()
    expect admin.send(Server.decisions.undo(j, Seen.of(0))) fails e and e.kind is :not_found
  })
}

// ## Through the page

test "Undo on a song's page takes it off the playlist and its download" with test_tabs {
  play(() => {
    (admin, (colleague, _)) = (signed_in("admin"), invited("pia", :programmer))
    tab = colleague.open_tab("/songs/{accept_four_proposals(admin)[2]}")
    tab.click("Undo")
    expect tab.texts(css("header .place")) == ["Unplaced"] and not tab.is_visible("Undo")
    expect tab.is_checked("In the line-up")
    expect tab.texts(css(".song-place td")) == ["Mar 1, 2027", "Dropped Undone", "Week 3", "–"]

    tab.click("Playlist")
    expect tab.texts(css(".proposal strong")) == ["C"]
    tab.click("Download")
    expect tab.downloads()[0].text().replace(`"`, "").lines()[1..] == [
      "A,Les Ondes,Heavy rotation,2027-03-01,",
      "D,Les Ondes,Light rotation,2027-03-01,",
      "B,Les Ondes,Resting,2027-03-01,7",
    ]

    tab.click("Accept the proposal for C")
    expect all_places(admin) == [:heavy, :resting, :dropped, :light]
  })
}

test "Undo is offered from each decision until it's used or a week opens" with test_tabs {
  play(() => {
    admin = signed_in("admin")
    tab = admin.open_tab("/songs/{line_up(admin, ["J"])[0]}")
    for place in [Place.resting, :dropped, :heavy] {
      expect not tab.is_visible("Undo")
      tab.click("Decide")
      choose_place(tab, place)
      tab.click("Save the decision")
      if place != :heavy { tab.click("Undo") }
    }

    expect tab.is_visible("Undo")
      and table_rows(tab) == [
        "Mar 1, 2027 | Heavy rotation | Week 1 | –",
        "Mar 1, 2027 | Dropped Undone | Week 1 | –",
        "Mar 1, 2027 | Resting Undone | Week 1 | 4 weeks",
      ]

    open_week(admin)
    wait(3s)
    expect not tab.is_visible("Undo")
  })
}

test "an undone decision doesn't change the date of the one before it" with test_tabs {
  play(() => {
    admin = signed_in("admin")
    j = add_song(admin, "J")
    give_place(admin, j, :resting)
    wait(24h)
    give_place(admin, j, :resting, 9)
    undo_last(admin, j)
    expect admin.open_tab("/playlist").texts(css(".placed-resting td"))
      == ["J Les Ondes", "Returns in week 5", "Mar 1, 2027", "Decide"]
  })
}

test "an undo that's held up is refused with the reason, in either language" with test_tabs {
  play(() => {
    admin = signed_in("admin")
    j = line_up(admin, ["J"])[0]
    for place in [Place.light, :heavy] { give_place(admin, j, place) }
    (meanwhile, english, french) = each(
      ("a decision", "Someone has decided on that song", "Quelqu’un a pris une décision"),
      ("an undo", "Someone has undone that song's decision", "Quelqu’un a révoqué la décision"),
      ("a week", "A week has opened since that decision", "Une semaine s’est ouverte depuis"),
    )

    (language, undo, reason) = each(("en", "Undo", english), ("fr", "Révoquer la décision", french))
    tab = admin.open_tab("/songs/{j}?lang={language}")
    tab.set_network(:late_request(5s), only: "/_calls/decisions/undo")
    tab.click(undo)
    match meanwhile {
      "a decision" => give_place(admin, j, :heavy)
      "an undo" => undo_last(admin, j)
      else => open_week(admin)
    }

    tab.set_network(:ok)
    wait(8s)
    expect tab.has_text(css("body"), reason)
    expect all_places(admin) == [if meanwhile == "an undo" { Place.light } else { :heavy }]
  })
}

test "Undo is stopped once if a colleague's decision has changed the page" with test_tabs {
  play(() => {
    admin = signed_in("admin")
    j = add_song(admin, "J")
    give_place(admin, j, :light)
    tab = admin.open_tab("/songs/{j}")
    give_place(admin, j, :heavy)
    wait(3s)
    tab.click("Undo")
    expect tab.has_text(css("body"), "has changed since") and all_places(admin) == [:heavy]
    tab.click("Undo")
    expect all_places(admin) == [:light]
  })
}

test "an undo whose reply is lost, and which is sent again, goes back one step" with test_tabs {
  play(() => {
    admin = signed_in("admin")
    j = add_song(admin, "J")
    for place in [Place.light, :heavy, :heavy, :unplaced] { give_place(admin, j, place) }
    tab = admin.open_tab("/songs/{j}")
    tab.set_network(:lost_reply(1), only: "/_calls/decisions/undo")
    tab.click("Undo")
    wait(30s)
    expect tab.texts(css("header .place")) == ["Heavy rotation"]
    expect table_rows(tab).count(row => row.contains("Undone")) == 1
    expect not tab.has_text(css("body"), "Someone has")
  })
}
