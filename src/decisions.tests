import json
import tasks
import test_tabs { css }
import server/scenarios { anonymous, kill, start, wait }
import ./helpers {
  add_song, all_places, choose_place, decisions_on, give_place, joined, line_up, march, open_week,
  signed_in, table_rows,
}
import ./main { play }
import ./songs
import ./state { SongName }

with scenarios

test "a song starts unplaced, and can go from any place to any other" {
  play(() => {
    admin = signed_in("admin")
    (song, _) = (add_song(admin, "Minuit"), add_song(admin, "Aube"))
    expect all_places(admin) == [:unplaced, :unplaced]
    for first in Place.all {
      for second in Place.all {
        for place in [first, second] { give_place(admin, song, place) }
        expect all_places(admin) == [second, :unplaced]
      }
    }

    expect decisions_on(admin, song).size == 50
  })
}

test "a decision keeps its day in Paris, the next week and a rest's length, through a crash" {
  play(() => {
    admin = signed_in("admin")
    song = line_up(admin, ["Minuit"])[0]
    give_place(admin, song, :heavy, 9)
    open_week(admin)
    wait(14h + 1m)  // It's still March 1 in UTC.
    give_place(admin, song, :resting)
    give_place(admin, song, :resting, 12)
    kill()
    start([])
    expect decisions_on(admin, song) == [
      PastDecision { number: 1, place: :heavy, day: march(1), next_week: 1, rest_weeks: none },
      PastDecision { number: 2, place: :resting, day: march(2), next_week: 2, rest_weeks: 4 },
      PastDecision { number: 3, place: :resting, day: march(2), next_week: 2, rest_weeks: 12 },
    ]
  })
}

test "rests of 0 and 13 weeks are refused" {
  play(() => {
    admin = signed_in("admin")
    song = add_song(admin, "Minuit")
    for (weeks, status) in [(0, 400), (13, 400), (1, 200)] {
      body = json.fill(
        `{"song_id": ?, "seen_count": 0, "place": "resting", "rest_weeks": ?}`,
        song,
        weeks,
      )

      reply = admin.with_header("idempotency-key", "{weeks}").post("/_calls/decisions/decide", body)
      expect reply.status() == status
      expect reply.contains("A rest lasts 1 to 12 weeks.") == (status == 400)
    }

    expect decisions_on(admin, song).map(made => made.rest_weeks) == [1]
  })
}

test "a decision is refused once someone else has decided, even for the same place" {
  play(() => {
    admin = signed_in("admin")
    song = add_song(admin, "Minuit")
    give_place(admin, song, :unplaced)
    expect admin.send(Server.decisions.decide(song, Seen.of(0), :dropped, none)) fails e
      and e.message.starts_with("Someone has decided on that song")
    expect all_places(admin) == [:unplaced] and decisions_on(admin, song).size == 1
  })
}

test "when three programmers decide on a song at once, only one decision is made" {
  play(() => {
    simulate(only: [], () => {
      desks = List.filled_by(3, _ => signed_in("admin"))
      (song, chosen) = (add_song(desks[0], "Minuit"), [Place.light, :resting, :dropped])
      replies = tasks.map_index(desks.size, i => {
        desks[i].post_call(Server.decisions.decide(song, Seen.of(0), chosen[i], none))
      })

      expect replies.map(reply => reply.status()).sorted() == [200, 400, 400]
      winner = replies.find_where(reply => reply.status() == 200) else never
      expect decisions_on(desks[0], song).map(made => made.place) == [chosen[winner]]
    })
  })
}

test "a song that was never asked about can be deleted, and its decisions go with it" {
  play(() => {
    admin = signed_in("admin")
    song = add_song(admin, "Minuit")
    give_place(admin, song, :resting)
    expect scenarios.stored_rows("decisions").size == 1
    admin.send(Server.songs.delete(song, Seen.of(SongName {
      title: "Minuit",
      artist: "Les Ondes",
    })))

    expect scenarios.stored_rows("decisions").is_empty()
    expect admin.send(Server.decisions.decide(song, Seen.of(0), :light, none)) fails e
      and e.kind is :not_found
  })
}

test "a listener or a visitor can't decide" {
  play(() => {
    admin = signed_in("admin")
    deciding = Server.decisions.decide(add_song(admin, "Minuit"), Seen.of(0), :heavy, none)
    expect joined("ann").send(deciding) fails e and e.kind is :forbidden
    expect anonymous().send(deciding) fails e and e.kind is :signed_out
    expect all_places(admin) == [:unplaced]
  })
}

// ## Through the page

test "a song's page makes decisions, and lists them from the newest" with test_tabs {
  play(() => {
    admin = signed_in("admin")
    song = line_up(admin, ["H"])[0]
    tab = admin.open_tab("/songs/{song}")
    expect tab.texts(css(".place")) == ["Unplaced"]
    expect tab.is_visible("Nobody has decided on this song yet.")
    open_week(admin)
    for place in [Place.dropped, :light, :resting] {
      tab.click("Decide")
      choose_place(tab, place)
      tab.click("Save the decision")
    }

    expect tab.texts(css("header .place")) == ["Resting"] and tab.is_visible("Returns in week 6")
    expect table_rows(tab) == [
      "Mar 1, 2027 | Resting | Week 2 | 4 weeks",
      "Mar 1, 2027 | Light rotation | Week 2 | –",
      "Mar 1, 2027 | Dropped | Week 2 | –",
    ]
  })
}

test "the dialog takes a rest of 1 to 12 weeks, and says so in either language" with test_tabs {
  play(() => {
    admin = signed_in("admin")
    song = add_song(admin, "X")
    (language, decide, save, refusal) = each(
      ("en", "Decide", "Save the decision", "A rest lasts 1 to 12 weeks."),
      ("fr", "Décider", "Enregistrer la décision", "Un repos dure de 1 à 12 semaines."),
    )

    tab = admin.open_tab("/songs/{song}?lang={language}")
    tab.click(decide)
    choose_place(tab, :resting)
    for weeks in [0, 13, 12] {
      tab.type(css("[name=rest_weeks]"), "{weeks}")
      tab.click(save)
      expect tab.is_visible(refusal) == (weeks != 12)
    }

    expect decisions_on(admin, song).map(made => made.rest_weeks) == [12]
  })
}

test "a colleague's decision stops one whose dialog was already open" with test_tabs {
  play(() => {
    admin = signed_in("admin")
    song = add_song(admin, "A")
    tab = admin.open_tab("/songs/{song}?lang=fr")
    tab.click("Décider")
    choose_place(tab, :dropped)
    give_place(admin, song, :light)
    wait(3s)
    tab.click("Enregistrer la décision")
    expect tab.has_text(css(".toast"), "Quelqu’un a pris une décision sur ce titre")
    expect all_places(admin) == [:light] and tab.count(css("dialog")) == 0

    tab.click("Décider")
    choose_place(tab, :dropped)
    tab.click("Enregistrer la décision")
    expect all_places(admin) == [:dropped]
  })
}

test "a decision whose reply is lost, and which is sent again, is listed once" with test_tabs {
  play(() => {
    admin = signed_in("admin")
    tab = admin.open_tab("/songs/{add_song(admin, "A")}")
    tab.click("Decide")
    choose_place(tab, :heavy)
    tab.set_network(:lost_reply(1), only: "/_calls/decisions/decide")
    tab.click("Save the decision")
    wait(30s)
    expect table_rows(tab) == ["Mar 1, 2027 | Heavy rotation | Week 1 | –"]
    expect tab.count(css("dialog, .toast")) == 0
  })
}
