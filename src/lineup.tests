import calls { Seen }
import tasks
import test_tabs { css }
import server/scenarios
import ../share/answers { Tally }
import ../share/places { Place }
import ./decisions
import ./helpers {
  add_song, add_to_lineup, decisions_on, give_answers, give_place, line_up, lined_up, march,
  open_week, panel_of, run_week, signed_in,
}
import ./main { play }
import ./planning
import ./results
import ./weeks

with scenarios

test "only resting or dropping a song changes the line-up" {
  play(() => {
    admin = signed_in("admin")
    for place in Place.all {
      give_place(admin, line_up(admin, [place.name])[0], place)
      give_place(admin, add_song(admin, "unlisted {place.name}"), place)
    }

    expect lined_up(admin) == ["unplaced", "light", "heavy"]
  })
}

test "an open week still asks about a song that's taken off, and the next one doesn't" {
  play(() => {
    (admin, panel) = (signed_in("admin"), panel_of(2))
    ids = line_up(admin, ["G", "H"])
    open_week(admin)
    give_place(admin, ids[1], each(Place.dropped, Place.resting))
    give_answers(panel, 1, ids[1], "LD")
    admin.send(Server.weeks.close_now(1))
    expect admin.send(Server.results.report(1))?.songs[1].tally == Tally { like: 1, dislike: 1 }
    open_week(admin)
    expect admin.send(Server.planning.overview()).open_week?.titles == ["G"]
  })
}

test "a dropped song can't be added until it has another place, which doesn't add it" {
  play(() => {
    admin = signed_in("admin")
    song = line_up(admin, ["H"])[0]
    give_place(admin, song, :dropped)
    expect add_to_lineup(admin, song) fails e
      and e.message == "That song has been dropped. Give it another place before you add it."
    give_place(admin, song, :light)
    expect lined_up(admin) == []
    add_to_lineup(admin, song)
    expect lined_up(admin) == ["H"]
  })
}

test "a resting song can't be added until its return week is next, or its rest is ended" {
  play(() => {
    admin = signed_in("admin")
    ids = line_up(admin, ["Refrain", "Minuit", "Aube"])
    for id in ids[1..] { give_place(admin, id, :resting, 2) }
    run_week(admin, [], ids, [])
    expect add_to_lineup(admin, ids[1]) fails e
      and e.message == "That song is resting. It can return in week 3."

    give_place(admin, ids[2], :resting, 2)
    open_week(admin)
    add_to_lineup(admin, ids[1])
    expect add_to_lineup(admin, ids[2]) fails e
      and e.message == "That song is resting. It can return in week 4."
    give_place(admin, ids[2], :unplaced)
    add_to_lineup(admin, ids[2])
  })
}

test "when resting a song races with adding it and opening a week, it sits out a whole week" {
  play(() => {
    simulate(only: [], () => {
      desks = List.filled_by(3, _ => signed_in("admin"))
      ids = line_up(desks[0], ["Refrain", "Minuit"])
      replies = tasks.map_index(3, i => match i {
        0 => desks[0].post_call(Server.decisions.decide(ids[1], Seen.of(0), :resting, 1))
        1 => desks[1].post_call(Server.lineup.set_listed(ids[1], true))
        else => desks[2].post_call(Server.weeks.open(1, Seen.of(ids), march(7)))
      })

      expect replies[0].status() == 200 and replies[1].status() is 200 | 400
      expect lined_up(desks[0]) == ["Refrain"]

      // The week only opens if it came before the rest, which then starts with week 2.
      rest = decisions_on(desks[0], ids[1])[0]
      expect (replies[2].status(), rest.next_week) is (200, 2) | (400, 1)
    })
  })
}

// ## Through the page

test "the line-up and the library show each place, and the library filters by it" with test_tabs {
  play(() => {
    admin = signed_in("admin")
    ids = line_up(admin, ["A", "B", "C", "D", "E"])
    for i, place in [Place.heavy, :resting, :dropped, :light] { give_place(admin, ids[i], place) }
    tab = admin.open_tab("/planning")
    expect tab.texts(css(".lineup strong, .lineup .place"))
      == ["A", "Heavy rotation", "D", "Light rotation", "E", "Unplaced"]

    tab.visit("/songs")
    expect tab.texts(css("tbody .place"))
      == ["Heavy rotation", "Resting", "Dropped", "Light rotation", "Unplaced"]
    tab.click("Filter by Place")
    tab.click(css("label", showing: "Resting"))
    expect tab.texts(css("tbody strong")) == ["B"]
    tab.click(css("label", showing: "Unplaced"))
    expect tab.texts(css("tbody strong")) == ["B", "E"]
  })
}

test "the library and the line-up say why a song can't be added, in either language"
    with test_tabs {
  play(() => {
    admin = signed_in("admin")
    give_place(admin, add_song(admin, "B"), :resting)
    give_place(admin, add_song(admin, "C"), :dropped)
    tab = admin.open_tab("/songs")
    tab.click("B is in the line-up")
    expect tab.has_text(css("body"), "That song is resting. It can return in week 5.")
    tab.click("C is in the line-up")
    expect tab.has_text(css("body"), "That song has been dropped.")
    expect not tab.is_checked("B is in the line-up") and not tab.is_checked("C is in the line-up")

    tab.visit("/planning?lang=fr")
    tab.type("Ajouter depuis la discothèque", "B")
    tab.click(css("[role=option]"))
    expect tab.has_text(css("body"), "Ce titre est au repos. Il pourra revenir en semaine 5.")
    expect lined_up(admin) == []
  })
}

test "a new song that the line-up has no room for isn't left in the library" with test_tabs {
  set_time_limit(5m)
  play(() => {
    admin = signed_in("admin")
    ids = List.filled_by(40, number => line_up(admin, ["Song {number}"])[0])
    tab = admin.open_tab("/planning")
    tab.type("Title", "One more")
    tab.type("Artist", "Zoé")
    tab.click("Add song")
    expect tab.is_visible("The line-up is full at 40 songs. Take one off first.")
    expect admin.send(Server.songs.library()).map(song => song.id) == ids
  })
}
