import tasks
import test_tabs { css }
import server/scenarios { TestClient, checkpoint, kill, move_clock, start, wait }
import ./helpers { invited, joined, line_up, march, open_week, signed_in }
import ./lineup
import ./main { play }
import ./planning
import ./songs
import ./state { SongName }
import ./results

with scenarios

fn open_dates(programmer: TestClient) -> WeekDates? {
  programmer.send(Server.planning.overview()).open_week?.dates
}

test "a week closes by itself at midnight in Paris, and only then can the next open" {
  play(() => {
    admin = signed_in("admin")
    _ = line_up(admin, ["Minuit"])
    open_week(admin, march(1))
    wait(13h + 58m)
    expect open_dates(admin) == WeekDates { number: 1, first_day: march(1), last_day: march(1) }
    expect open_week(admin) fails e and e.message.contains("already open")

    wait(3m)
    expect open_dates(admin) is none
    open_week(admin)
    expect open_dates(admin) == WeekDates { number: 2, first_day: march(2), last_day: march(7) }
  })
}

test "a week that ends as summer time begins closes at midnight in Paris, an hour earlier" {
  play(() => {
    admin = signed_in("admin")
    _ = line_up(admin, ["Minuit"])
    open_week(admin, march(28))
    move_clock(24h * 27 + 12h)
    wait((time.parse("2027-03-28T21:58:00Z") else never) - Clock.now())
    expect open_dates(signed_in("admin"))?.number == 1

    wait(3m)
    expect signed_in("admin").send(Server.results.report(1))?.dates
      == WeekDates { number: 1, first_day: march(1), last_day: march(28) }
  })
}

test "a week whose deadline passes while the server is down is closed when it starts" {
  play(() => {
    admin = signed_in("admin")
    _ = line_up(admin, ["Minuit"])
    open_week(admin, march(1))
    kill()
    wait(15h)
    start([])
    extending = Server.weeks.set_last_day(1, Edit.of(march(1), march(7)))
    expect admin.send(extending) fails e and e.message == "That week has already closed."
    wait(5s)
    expect open_dates(admin) is none
  })
}

test "a deadline can be moved, but not into the past or the far future" {
  play(() => {
    admin = signed_in("admin")
    _ = line_up(admin, ["Minuit"])
    (yesterday, far) =
      (paris.days_after(march(1), -1), time.Date { year: 9999, month: 12, day: 31 })
    expect open_week(admin, yesterday) fails e and e.message.contains("already passed")
    open_week(admin, march(1))
    for wrong in [yesterday, march(30), far] {
      moving = Server.weeks.set_last_day(1, Edit.of(march(1), wrong))
      expect admin.send(moving) fails e and e.kind is :invalid
    }

    _ = admin.send(Server.weeks.set_last_day(1, Edit.of(march(1), march(29))))
    wait(15h)
    expect open_dates(admin)?.last_day == march(29)
  })
}

test "a screen that's out of date can't open a changed line-up, or close the next week" {
  play(() => {
    admin = signed_in("admin")
    expect open_week(admin) fails e and e.message.contains("at least one song")
    seen = line_up(admin, ["Minuit"])
    _ = line_up(admin, ["Aube"])
    expect admin.send(Server.weeks.open(1, Seen.of(seen), march(7))) fails e
      and e.code == "changed_elsewhere"

    open_week(admin)
    admin.send(Server.weeks.close_now(1))
    open_week(admin)
    expect admin.send(Server.weeks.close_now(1)) fails e and e.message.contains("already closed")
    expect open_dates(admin)?.number == 2
  })
}

test "a late press of Open week 1 doesn't open week 2" with test_tabs {
  play(() => {
    (admin, (pia, _)) = (signed_in("admin"), invited("pia", :programmer))
    joined("ann").send(Server.reminders.set_wanted(true))
    _ = line_up(admin, ["Minuit"])
    (tab, since) = (admin.open_tab("/planning"), checkpoint())
    tab.set_network(:late_request(5s))
    tab.click("Open week 1")
    open_week(pia)
    wait(2s)
    pia.send(Server.weeks.close_now(1))
    tab.set_network(:ok)
    wait(8s)
    expect open_dates(pia) is none and since.outgoing_calls("MAIL ann@example.com").size == 1
    expect tab.has_text(css("body"), "Week 1 has already been opened and closed.")

    tab.click("Open week 2")
    wait(2s)
    expect open_dates(pia)?.number == 2 and since.outgoing_calls("MAIL ann@example.com").size == 2
  })
}

test "no week but the next can be opened" {
  play(() => {
    admin = signed_in("admin")
    seen = Seen.of(line_up(admin, ["Minuit"]))
    for number in [-1, 0, 2, 1_000_000] {
      expect admin.send(Server.weeks.open(number, seen, march(7))) fails e
        and e.message == "Only the next week can be opened."
    }

    expect admin.send(Server.planning.overview()).next_number == 1
  })
}

test "when three programmers open the week at once, it opens once" {
  play(() => {
    simulate(only: [], () => {
      desks = List.filled_by(3, _ => signed_in("admin"))
      opening = Server.weeks.open(1, Seen.of(line_up(desks[0], ["Minuit"])), march(7))
      replies = tasks.map_index(desks.size, i => desks[i].post_call(opening))
      expect replies.map(reply => reply.status()).sorted() == [200, 400, 400]
      expect open_dates(desks[0])?.number == 1
    })
  })
}

test "the line-up holds forty songs" {
  play(() => {
    admin = signed_in("admin")
    for number in 1..=40 { _ = line_up(admin, ["Song {number}"]) }
    expect line_up(admin, ["One more"]) fails e and e.message.contains("full at 40 songs")
  })
}

test "a song can be deleted from the line-up, but not once the panel has been asked about it" {
  play(() => {
    admin = signed_in("admin")
    ids = line_up(admin, ["Minuit", "Aube"])
    admin.send(Server.songs.delete(ids[0], Seen.of(SongName {
      title: "Minuit",
      artist: "Les Ondes",
    })))

    open_week(admin)
    expect admin.send(Server.planning.overview()).open_week?.titles == ["Aube"]
    dawn = Seen.of(SongName { title: "Aube", artist: "Les Ondes" })
    expect admin.send(Server.songs.delete(ids[1], dawn)) fails e and e.kind is :invalid
  })
}

test "a listener can't touch the line-up or a week" {
  play(() => {
    (admin, ann) = (signed_in("admin"), joined("ann"))
    ids = line_up(admin, ["Minuit"])
    expect ann.send(Server.lineup.set_listed(ids[0], false)) fails e and e.kind is :forbidden
    expect ann.send(Server.weeks.open(1, Seen.of(ids), march(7))) fails e and e.kind is :forbidden
    open_week(admin)
    expect ann.send(Server.weeks.close_now(1)) fails e and e.kind is :forbidden
  })
}
