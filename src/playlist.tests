import tasks
import test_tabs { BrowserTab, css }
import server/scenarios { TestClient, anonymous, kill, move_clock, start, wait }
import ../share/places { Place, RestLength }
import ./decisions
import ./helpers {
  accept_every_proposal, accept_proposal, add_to_lineup, all_places, choose_place, decisions_on,
  give_answers, give_place, joined, line_up, lined_up, march, open_week, panel_of, proposed,
  rename_song, rest_of, run_totals, run_two_weeks, run_week, shown_proposals, signed_in, totaling,
  undo_last,
}
import ./main { play }
import ./rests { Rest }
import ./results
import ./weeks

with scenarios

const unplaced_five = List.filled(5, Place.unplaced)
const accepted_five: List<Place> = [:heavy, :resting, :dropped, :light, :unplaced]

test "Accept all makes every decision, which outlast a crash and leave the reports alone" {
  play(() => {
    admin = signed_in("admin")
    ids = run_two_weeks(admin, panel_of(10))
    reports = [1, 2].map(week => admin.send(Server.results.report(week)))
    accept_every_proposal(admin)
    kill()
    start([])
    expect proposed(admin) == [] and all_places(admin) == accepted_five
    expect lined_up(admin) == ["A", "D", "E"]
    expect rest_of(admin, ids[1]) == Rest { return_week: 7, stage: :sitting_out }
    expect [1, 2].map(week => admin.send(Server.results.report(week))) == reports
  })
}

test "a rested song sits out four weeks, is retested, and then gets a new proposal" {
  set_time_limit(5m)
  play(() => {
    (admin, panel) = (signed_in("admin"), panel_of(10))
    [a, b, c, ..] = run_two_weeks(admin, panel) else never
    accept_every_proposal(admin)
    for week in 3..=6 {
      expect add_to_lineup(admin, b) fails e
        and e.message == "That song is resting. It can return in week 7."
      expect add_to_lineup(admin, c) fails e
        and e.message.starts_with("That song has been dropped.")
      run_totals(admin, panel, [a], ["0/8/1/1"])
      asked = admin.send(Server.results.report(week))?.songs.map(song => song.name.title)
      expect asked == ["A", "D", "E"] and proposed(admin) == []
    }

    expect rest_of(admin, b)?.stage == :due and lined_up(admin) == ["A", "B", "D", "E"]
    (totals, proposal) = each(("1/7/1/1", "B heavy 7 8"), ("0/5/4/1", "B resting 7 8"))
    run_totals(admin, panel, [a, b], ["0/8/1/1", totals])
    expect rest_of(admin, b)?.stage == :retested and all_places(admin) == accepted_five
    expect proposed(admin) == []
    run_totals(admin, panel, [a, b], ["0/8/1/1", totals])
    expect proposed(admin) == [proposal]
  })
}

test "Accept all is refused once the proposals aren't those that were shown" {
  set_time_limit(5m)
  play(() => {
    (admin, panel) = (signed_in("admin"), panel_of(10))
    ids = run_two_weeks(admin, panel)
    seen = shown_proposals(admin)
    match each("one has gone", "one has come", "one has new weeks") {
      "one has gone" => give_place(admin, ids[0], :unplaced)
      "one has come" => run_totals(admin, panel, ids[4..], ["0/5/4/1"])
      else => run_totals(admin, panel, ids, ["0/8/1/1"])
    }

    expect admin.send(Server.playlist.accept_all(seen)) fails e
      and e.message.starts_with("The proposals have changed")
    expect all_places(admin) == unplaced_five and lined_up(admin).size == 5
  })
}

test "Accept all isn't stopped by a new name, a new week or a decision on another song" {
  play(() => {
    admin = signed_in("admin")
    ids = run_two_weeks(admin, panel_of(10))
    seen = shown_proposals(admin)
    rename_song(admin, ids[0], "Aube")
    open_week(admin)
    give_place(admin, ids[4], :unplaced)
    admin.send(Server.playlist.accept_all(seen))
    expect all_places(admin) == accepted_five and rest_of(admin, ids[1])?.return_week == 8
  })
}

test "Accept isn't stopped by a new name or other songs' proposals, but is by an undo on its song" {
  play(() => {
    (admin, panel) = (signed_in("admin"), panel_of(10))
    ids = run_two_weeks(admin, panel)
    shown = admin.send(Server.playlist.get()).proposed
    rename_song(admin, ids[0], "Aube")
    run_totals(admin, panel, ids[3..], ["0/8/1/1", "0/5/4/1"])
    give_place(admin, ids[1], :light)
    undo_last(admin, ids[1])
    accept_proposal(admin, shown[0])
    expect accept_proposal(admin, shown[1]) fails e and e.message.starts_with("Someone has undone")
    expect all_places(admin) == [:heavy, :unplaced, :unplaced, :unplaced, :unplaced]
  })
}

test "Accept is refused once a week of any size shows that few know the song" {
  set_time_limit(5m)
  play(() => {
    (admin, panel) = (signed_in("admin"), panel_of(10))
    ids = run_two_weeks(admin, panel)
    shown = admin.send(Server.playlist.get()).proposed
    run_totals(admin, panel, ids, List.filled(4, "2/0/0/1"))
    refusal = "That song no longer has that proposal, so nothing was decided."
    [a, b, c, d] = shown else never
    for it in [a, b, c] {
      expect accept_proposal(admin, it) fails e and e.message == refusal
    }

    accept_proposal(admin, d)
    expect all_places(admin) == [:unplaced, :unplaced, :unplaced, :light, :unplaced]
  })
}

test "no proposal is accepted between a week's deadline and its count" {
  set_time_limit(5m)
  play(() => {
    (admin, panel) = (signed_in("admin"), panel_of(10))
    ids = run_two_weeks(admin, panel)
    open_week(admin, march(1))
    give_answers(panel, 3, ids[2], totaling("9/0/0/1"))
    (shown, all_shown) = (admin.send(Server.playlist.get()).proposed, shown_proposals(admin))

    // The server takes up to two seconds to notice this.
    move_clock(15h)
    refusal = "A week has just closed and is being counted. Check the proposals, and try again."
    expect accept_proposal(admin, shown[2]) fails e and e.message == refusal
    expect admin.send(Server.playlist.accept_all(all_shown)) fails e and e.message == refusal
    expect all_places(admin) == unplaced_five

    wait(3s)
    accept_proposal(admin, shown[0])
    expect proposed(admin) == ["B resting 1 2", "D light 1 2"]
  })
}

test "when two Accepts race with the week's closing, at most one is made" {
  set_time_limit(5m)
  play(() => {
    (desks, panel) = (List.filled_by(3, _ => signed_in("admin")), panel_of(10))
    ids = run_two_weeks(desks[0], panel, [:disliked])
    open_week(desks[0])
    give_answers(panel, 3, ids[0], "?")
    accepting = Server.playlist.accept(Seen.of(0), shown_proposals(desks[0]).value[0])
    simulate(only: [], () => {
      replies = tasks.map_index(3, i => {
        if i > 0 { return desks[i].post_call(accepting) }
        desks[0].post_call(Server.weeks.close_now(3))
      })

      made = replies[1..].count(reply => reply.status() == 200)
      expect replies[0].status() == 200 and made <= 1
      expect decisions_on(desks[0], ids[0]).size == made
      expect made == 1 or replies[1..].all(reply => reply.contains("no longer has that proposal"))
    })
  })
}

test "when two Accept alls race with a single decision, only one of the three is made" {
  set_time_limit(5m)
  play(() => {
    desks = List.filled_by(3, _ => signed_in("admin"))
    ids = run_two_weeks(desks[0], panel_of(10))
    accepting = Server.playlist.accept_all(shown_proposals(desks[0]))
    simulate(only: [], () => {
      replies = tasks.map_index(desks.size, i => {
        if i > 0 { return desks[i].post_call(accepting) }
        desks[0].post_call(Server.decisions.decide(ids[3], Seen.of(0), :unplaced, none))
      })

      expect replies.map(reply => reply.status()).sorted() == [200, 400, 400]
      expect all_places(desks[0])
        == if replies[0].status() == 200 { unplaced_five } else { accepted_five }
      expect decisions_on(desks[0], ids[3]).size == 1
    })
  })
}

test "Accept all is saved once and in full, even if the server crashes or its disk fails" {
  set_time_limit(5m)
  play(() => {
    admin = signed_in("admin")
    ids = run_two_weeks(admin, panel_of(10))
    accepting = Server.playlist.accept_all(shown_proposals(admin))
    same_call = admin.with_header("idempotency-key", "accepting")
    _ = simulate(() => same_call.post_call(accepting))
    expect [unplaced_five, accepted_five].has(all_places(admin))
    same_call.send(accepting)
    expect ids.map(id => decisions_on(admin, id).size) == [1, 1, 1, 1, 0]
  })
}

test "a listener or a visitor can't read the playlist, or accept its proposals" {
  play(() => {
    admin = signed_in("admin")
    _ = run_two_weeks(admin, panel_of(10))
    accepting = Server.playlist.accept_all(shown_proposals(admin))
    accepting_one = Server.playlist.accept(Seen.of(0), shown_proposals(admin).value[0])
    refusals: [(TestClient, calls.CallErrorKind)] = [
      (joined("ann"), :forbidden), (anonymous(), :signed_out),
    ]
    for (outsider, kind) in refusals {
      expect outsider.send(Server.playlist.get()) fails e and e.kind == kind
      expect outsider.send(accepting) fails e and e.kind == kind
      expect outsider.send(accepting_one) fails e and e.kind == kind
    }

    expect all_places(admin) == unplaced_five
  })
}

// ## Through the page

// Each place's heading, followed by its titles.
fn placed_titles(tab: BrowserTab) -> Text {
  tab.texts(css(".placed h2, .placed strong")).join(", ")
}

test "the screen gives each proposal with both reasons, and accepts them all" with test_tabs {
  play(() => {
    (admin, panel) = (signed_in("admin"), panel_of(10))
    tab = admin.open_tab("/")
    tab.click("Playlist")
    expect tab.is_visible("Nothing is proposed.") and not tab.is_visible("Accept all")
    ids = run_two_weeks(admin, panel)
    run_totals(admin, panel, ids[..1], ["1/7/1/1"])
    tab.reload()
    expect tab.texts(css(".proposal strong")) == ["A", "B", "C", "D"]
    expect tab.texts(css(".proposal .chips")) == [
      "Unplaced proposed: Heavy rotation", "Unplaced proposed: Resting for 4 weeks",
      "Unplaced proposed: Dropped", "Unplaced proposed: Light rotation",
    ]
    expect tab.texts(css(".reason"))[..4] == [
      "Week 2 · Liked by 8 of the 10 who know it.",
      "Week 3 · Liked by 7 of the 9 who know it.",
      "Week 1 · Worn out for 4 of the 10 who know it.",
      "Week 2 · Worn out for 4 of the 10 who know it.",
    ]

    tab.click("Accept all")
    expect tab.is_visible("Nothing is proposed.") and all_places(admin) == accepted_five
    expect placed_titles(tab)
      == "Heavy rotation 1, A, Light rotation 1, D, Resting 1, B, Dropped 1, C"
    expect tab.texts(css(".placed-resting td"))
      == ["B Les Ondes", "Returns in week 8", "Mar 1, 2027", "Decide"]
  })
}

test "a programmer's own single decisions don't stop their next ones" with test_tabs {
  play(() => {
    admin = signed_in("admin")
    ids = run_two_weeks(admin, panel_of(10))
    tab = admin.open_tab("/playlist")
    tab.click("Accept the proposal for A")
    tab.click("Decide otherwise on B")
    tab.type("Weeks to sit out, from 1 to 12", "2")
    tab.click("Save the decision")
    tab.click("Decide otherwise on C")
    choose_place(tab, :unplaced)
    tab.click("Save the decision")
    tab.click("Decide on A")
    choose_place(tab, :light)
    tab.click("Save the decision")
    tab.click("Accept all")
    expect placed_titles(tab) == "Heavy rotation 0, Light rotation 2, A, D, Resting 1, B, Dropped 0"
    expect tab.is_visible("Returns in week 5") and tab.is_visible("Nothing is proposed.")
    expect decisions_on(admin, ids[0]).map(made => made.place) == [:heavy, :light]
  })
}

test "a resting song shows its return week, or that it's due or has been retested" with test_tabs {
  play(() => {
    admin = signed_in("admin")
    ids = line_up(admin, ["A", "B", "C", "Refrain"])
    for i, id in ids[..3] { give_place(admin, id, :resting, RestLength.of(i + 1)) }
    for _ in 1..=2 { run_week(admin, [], [], []) }
    expect admin.open_tab("/playlist").texts(css(".placed-resting td:nth-child(2)"))
      == ["Retested", "Due for a retest", "Returns in week 4"]
  })
}

test "a press that's held up while a colleague decides is refused with the reason" with test_tabs {
  set_time_limit(5m)
  play(() => {
    admin = signed_in("admin")
    ids = run_two_weeks(admin, panel_of(10))
    tab = admin.open_tab("/playlist")
    (button, refusal) = each(
      ("Accept all", "The proposals have changed since they were shown."),
      ("Accept the proposal for A", "Someone has decided on that song"),
      ("Save the decision", "Someone has decided on that song"),
    )

    if button == "Save the decision" {
      tab.click("Decide otherwise on A")
      choose_place(tab, :dropped)
    }

    tab.set_network(:late_request(5s))
    tab.click(button)
    give_place(admin, ids[0], :light)
    tab.set_network(:ok)
    wait(8s)
    expect tab.has_text(css("body"), refusal)
    expect all_places(admin) == [:light, :unplaced, :unplaced, :unplaced, :unplaced]
    expect tab.texts(css(".proposal strong")) == ["B", "C", "D"]
  })
}

test "an Accept that's held up while a week closes only goes through if its proposal stands"
    with test_tabs {
  set_time_limit(5m)
  play(() => {
    (admin, panel) = (signed_in("admin"), panel_of(10))
    ids = run_two_weeks(admin, panel, [:loved, :worn_out, :disliked])
    open_week(admin)
    give_answers(panel, 3, ids[0], totaling("0/8/1/1"))
    give_answers(panel, 3, ids[2], totaling("9/0/0/1"))

    // A tab's later presses wait behind its first.
    tab = admin.open_tab("/playlist")
    tab.set_network(:late_request(5s))
    for title in each(["A", "B", "C"], ["C", "B", "A"]) {
      tab.click("Accept the proposal for {title}")
    }

    admin.send(Server.weeks.close_now(3))
    wait(10s)
    expect all_places(admin) == [:unplaced, :resting, :unplaced] and lined_up(admin) == ["A", "C"]
    expect rest_of(admin, ids[1])?.return_week == 8
    expect tab.has_text(css("body"), "That song no longer has that proposal")
    expect tab.has_text(css("body"), "That song's proposal now rests on other weeks")

    tab.set_network(:lost_reply(1))
    tab.click("Accept the proposal for A")
    wait(10s)
    expect decisions_on(admin, ids[0]).map(made => made.place) == [:heavy]
    undo_last(admin, ids[0])
    expect proposed(admin) == ["A heavy 2 3"]

    tab.visit("/songs/{ids[2]}")
    tab.click("Decide")
    choose_place(tab, :dropped)
    tab.click("Save the decision")
    expect all_places(admin) == [:unplaced, :resting, :dropped]
  })
}

test "Accept all is stopped once if the proposals changed on the screen" with test_tabs {
  play(() => {
    admin = signed_in("admin")
    ids = run_two_weeks(admin, panel_of(10))
    tab = admin.open_tab("/playlist")
    give_place(admin, ids[0], :unplaced)
    wait(3s)
    tab.click("Accept all")
    expect tab.has_text(css("body"), "has changed since") and all_places(admin) == unplaced_five
    tab.click("Accept all")
    expect all_places(admin) == [:unplaced, :resting, :dropped, :light, :unplaced]
  })
}

test "the playlist downloads with a row for each placed song, in either language" with test_tabs {
  play(() => {
    admin = signed_in("admin")
    ids = run_two_weeks(admin, panel_of(10))
    accept_every_proposal(admin)
    give_place(admin, ids[4], :unplaced)
    rename_song(admin, ids[2], "=1+1", "Zoé")
    wait(14h + 1m)  // It's still March 1 in UTC.
    give_place(admin, ids[3], :light)
    tab = admin.open_tab("/playlist")
    tab.click("Download")
    expect tab.downloads()[0].name == "playlist.csv"
    expect tab.downloads()[0].body.starts_with("\u{feff}")
    expect tab.downloads()[0].text().replace(`"`, "").lines() == [
      "Title,Artist,Place,Last decision,Return week",
      "A,Les Ondes,Heavy rotation,2027-03-01,",
      "D,Les Ondes,Light rotation,2027-03-02,",
      "B,Les Ondes,Resting,2027-03-01,7",
      "'=1+1,Zoé,Dropped,2027-03-01,",
    ]

    tab.click("Français")
    tab.click("Télécharger")
    lines = tab.downloads()[1].text().replace(`"`, "").lines()
    expect lines[0] == "Titre;Artiste;Place;Dernière décision;Semaine de retour"
    expect lines[3] == "B;Les Ondes;Au repos;2027-03-01;7"
  })
}
