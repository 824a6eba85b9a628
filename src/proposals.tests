import server/scenarios
import ./helpers {
  all_places, give_answers, give_place, line_up, open_week, panel_of, proposed, run_totals,
  run_two_weeks, signed_in, totaling,
}
import ./main { play }
import ./playlist
import ./weeks

with scenarios

test "two weeks with the same advice propose its place, and change none" {
  play(() => {
    admin = signed_in("admin")
    _ = run_two_weeks(admin, panel_of(10))
    expect proposed(admin) == ["A heavy 1 2", "B resting 1 2", "C dropped 1 2", "D light 1 2"]
    expect all_places(admin) == List.filled(5, Place.unplaced)
  })
}

test "nothing is proposed until the second week closes" {
  play(() => {
    (admin, panel) = (signed_in("admin"), panel_of(10))
    ids = line_up(admin, ["A"])
    run_totals(admin, panel, ids, ["0/8/1/1"])
    open_week(admin)
    give_answers(panel, 2, ids[0], totaling("0/8/1/1"))
    expect proposed(admin) == []
    admin.send(Server.weeks.close_now(2))
    expect proposed(admin) == ["A heavy 1 2"]
  })
}

test "a week with under ten answers doesn't count, but withholds a proposal if few knew the song" {
  play(() => {
    (admin, panel) = (signed_in("admin"), panel_of(10))
    ids = line_up(admin, ["F"])
    for (totals, is_proposed) in [
      ("0/2/1/7", false), ("0/9/0/0", false), ("0/2/1/7", true), ("0/1/0/0", true),
      ("2/0/0/1", false), ("0/0/0/0", false), ("1/0/0/1", true),
    ] {
      run_totals(admin, panel, ids, [totals])
      expect (totals, proposed(admin).join(""))
        == (totals, if is_proposed { "F dropped 1 3" } else { "" })
    }
  })
}

test "light rotation is proposed for any two weeks of more time, and is never withheld" {
  play(() => {
    (admin, panel) = (signed_in("admin"), panel_of(10))
    ids = line_up(admin, ["D"])
    for totals in ["6/0/0/4", "0/5/0/5", "1/0/0/0"] { run_totals(admin, panel, ids, [totals]) }
    expect proposed(admin) == ["D light 1 2"]
  })
}

test "only weeks that open after a decision count, and the present place isn't proposed" {
  play(() => {
    (admin, panel) = (signed_in("admin"), panel_of(10))
    ids = line_up(admin, ["G"])
    for _ in 1..=2 { run_totals(admin, panel, ids, ["0/8/1/1"]) }
    open_week(admin)
    expect proposed(admin) == ["G heavy 1 2"]
    give_place(admin, ids[0], :light)
    give_answers(panel, 3, ids[0], totaling("0/8/1/1"))
    admin.send(Server.weeks.close_now(3))
    for _ in 4..=5 {
      expect proposed(admin) == []
      run_totals(admin, panel, ids, ["0/8/1/1"])
    }

    expect proposed(admin) == ["G heavy 4 5"]
    give_place(admin, ids[0], :heavy)
    for _ in 6..=7 { run_totals(admin, panel, ids, ["0/8/1/1"]) }
    expect proposed(admin) == []
  })
}

test "choosing a song's present place declines its proposal" {
  play(() => {
    admin = signed_in("admin")
    give_place(admin, run_two_weeks(admin, panel_of(10))[2], :unplaced)
    expect proposed(admin) == ["A heavy 1 2", "B resting 1 2", "D light 1 2"]
    expect admin.send(Server.playlist.get()).placed.is_empty()
  })
}
