import tasks
import server/scenarios { TestClient, anonymous, kill, start }
import ../share/places { Place }
import ./account { joined, signed_in }
import ./decisions { all_places, decisions_on, give_place }
import ./lineup { lined_up, refusal_to_add }
import ./main { play }
import ./planning
import ./proposals { proposed, run_totals, run_two_weeks }
import ./rests { Rest }
import ./results { panel_of }
import ./songs { rename_song }
import ./weeks { open_week }

with scenarios

pub fn shown_proposals(programmer: TestClient) -> Seen<List<Proposal>> {
  Seen.of(programmer.send(Server.playlist.get()).proposed.map(it => it.proposal))
}

pub fn accept_every_proposal(programmer: TestClient) {
  programmer.send(Server.playlist.accept_all(shown_proposals(programmer)))
}

fn rest_of(programmer: TestClient, song_id: Str) -> Rest? {
  programmer.send(Server.playlist.get()).placed.first_where(song => song.id == song_id)?.rest
}

const unplaced_five = List.filled(5, Place.unplaced)
const accepted_five: List<Place> = [:heavy, :resting, :dropped, :light, :unplaced]

test "Accept all makes every decision, which outlast a crash and leave the reports alone" {
  play(() => {
    admin = signed_in("admin")
    ids = run_two_weeks(admin, panel_of(10))
    reports = [1, 2].map(week => admin.send(Server.results.report(week)))
    accept_every_proposal(admin)
    kill()
    start([])
    expect proposed(admin) == [] and all_places(admin) == accepted_five
    expect lined_up(admin) == ["A", "D", "E"]
    expect rest_of(admin, ids[1]) == Rest { return_week: 7, stage: :sitting_out }
    expect [1, 2].map(week => admin.send(Server.results.report(week))) == reports
  })
}

test "a rested song sits out four weeks, is retested, and then gets a new proposal" {
  set_time_limit(5m)
  play(() => {
    (admin, panel) = (signed_in("admin"), panel_of(10))
    [a, b, c, ..] = run_two_weeks(admin, panel) else never
    accept_every_proposal(admin)
    for week in 3..=6 {
      expect refusal_to_add(admin, b) == "That song is resting. It can return in week 7."
      expect refusal_to_add(admin, c) is not none
      run_totals(admin, panel, [a], ["0/8/1/1"])
      asked = admin.send(Server.results.report(week))?.songs.map(song => song.name.title)
      expect asked == ["A", "D", "E"] and proposed(admin) == []
    }

    expect rest_of(admin, b)?.stage == :due and lined_up(admin) == ["A", "B", "D", "E"]
    (totals, proposal) = each(("1/7/1/1", "B heavy 7 8"), ("0/5/4/1", "B resting 7 8"))
    run_totals(admin, panel, [a, b], ["0/8/1/1", totals])
    expect rest_of(admin, b)?.stage == :retested and all_places(admin) == accepted_five
    expect proposed(admin) == []
    run_totals(admin, panel, [a, b], ["0/8/1/1", totals])
    expect proposed(admin) == [proposal]
  })
}

test "Accept all is refused once the proposals aren't those that were shown" {
  set_time_limit(5m)
  play(() => {
    (admin, panel) = (signed_in("admin"), panel_of(10))
    ids = run_two_weeks(admin, panel)
    seen = shown_proposals(admin)
    match each("one has gone", "one has come", "one has new weeks") {
      "one has gone" => give_place(admin, ids[0], :unplaced)
      "one has come" => run_totals(admin, panel, ids[4..], ["0/5/4/1"])
      else => run_totals(admin, panel, ids, ["0/8/1/1"])
    }

    expect admin.send(Server.playlist.accept_all(seen)) fails e
      and e.message.starts_with("The proposals have changed")
    expect all_places(admin) == unplaced_five and lined_up(admin).size == 5
  })
}

test "Accept all isn't stopped by a new name, a new week or a decision on another song" {
  play(() => {
    admin = signed_in("admin")
    ids = run_two_weeks(admin, panel_of(10))
    seen = shown_proposals(admin)
    rename_song(admin, ids[0], "Aube")
    open_week(admin)
    give_place(admin, ids[4], :unplaced)
    admin.send(Server.playlist.accept_all(seen))
    expect all_places(admin) == accepted_five and rest_of(admin, ids[1])?.return_week == 8
  })
}

test "when two Accept alls race with a single decision, only one of the three is made" {
  set_time_limit(5m)
  play(() => {
    desks = List.filled_by(3, _ => signed_in("admin"))
    ids = run_two_weeks(desks[0], panel_of(10))
    accepting = Server.playlist.accept_all(shown_proposals(desks[0]))
    simulate(only: [], () => {
      replies = tasks.map_index(desks.size, i => {
        if i > 0 { return desks[i].post_call(accepting) }
        desks[0].post_call(Server.decisions.decide(ids[3], Seen.of(0), :unplaced, none))
      })

      expect replies.map(reply => reply.status()).sorted() == [200, 400, 400]
      expect all_places(desks[0])
        == if replies[0].status() == 200 { unplaced_five } else { accepted_five }
      expect decisions_on(desks[0], ids[3]).size == 1
    })
  })
}

test "Accept all is saved once and in full, even if the server crashes or its disk fails" {
  set_time_limit(5m)
  play(() => {
    admin = signed_in("admin")
    ids = run_two_weeks(admin, panel_of(10))
    accepting = Server.playlist.accept_all(shown_proposals(admin))
    same_call = admin.with_header("idempotency-key", "accepting")
    _ = simulate(() => same_call.post_call(accepting))
    expect [unplaced_five, accepted_five].has(all_places(admin))
    same_call.send(accepting)
    expect ids.map(id => decisions_on(admin, id).size) == [1, 1, 1, 1, 0]
  })
}

test "a listener or a visitor can't read the playlist, or accept its proposals" {
  play(() => {
    admin = signed_in("admin")
    _ = run_two_weeks(admin, panel_of(10))
    accepting = Server.playlist.accept_all(shown_proposals(admin))
    refusals: [(TestClient, calls.CallErrorKind)] = [
      (joined("ann"), :forbidden), (anonymous(), :signed_out),
    ]
    for (outsider, kind) in refusals {
      expect outsider.send(Server.playlist.get()) fails e and e.kind == kind
      expect outsider.send(accepting) fails e and e.kind == kind
    }

    expect all_places(admin) == unplaced_five
  })
}
