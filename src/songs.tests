import random
import sim
import tasks
import test_tabs { css }
import server/scenarios { TestClient }
import ./answering
import ./helpers {
  add_song, add_to_lineup, give_answers, give_place, joined, line_up, open_week, panel_of,
  rename_song, run_week, set_excerpt, signed_in, silence, table_rows,
}
import ./main { play }
import ./own_history
import ./planning
import ./results
import ./song_history
import ./weeks
import ./lineup

with scenarios

test "a programmer adds a song, but can't add it again in another spelling" with test_tabs {
  play(() => {
    tab = signed_in("admin").open_tab("/songs")
    for (title, artist) in [(" Été ", "Zoé"), ("ÉTÉ", "zoé ")] {
      tab.type("Title", title)
      tab.type("Artist", artist)
      tab.click("Add song")
    }

    expect tab.is_visible("That song is already in the library.")
    expect tab.texts(css("tbody .song strong")) == ["Été"]
  })
}

test "a song can be corrected, but not into another song" {
  play(() => {
    admin = signed_in("admin")
    (id, _) = (add_song(admin, "Minit"), add_song(admin, "Aube"))
    typo = SongName { title: "Minit", artist: "Les Ondes" }
    clash = Server.songs.rename(id, Edit.of(typo, SongName { ..typo, title: "aube" }))
    expect admin.send(clash) fails e and e.kind is :invalid

    _ = admin.send(Server.songs.rename(id, Edit.of(typo, SongName { ..typo, title: "Minuit" })))
    expect admin.send(Server.songs.library()).map(song => song.name.title) == ["Minuit", "Aube"]
    expect admin.send(Server.songs.delete(id, Seen.of(typo))) fails e
      and e.code == "changed_elsewhere"
  })
}

test "a song can't be entered again with another apostrophe or other spaces" {
  play(() => {
    admin = signed_in("admin")
    (song, other) = (add_song(admin, "L'amour fou", "Zaz"), add_song(admin, "Minuit", "Diam's"))
    refusal = "That song is already in the library."
    for title in [
      "L’amour fou",
      "LʼAMOUR FOU",
      "L'amour  fou",
      "L'amour\u{a0}fou",
      "L'amour\nfou",
    ] {
      adding = Server.lineup.add_new_song(SongName { title, artist: "Zaz" })
      expect add_song(admin, title, "Zaz") fails e and e.message == refusal
      expect admin.send(adding) fails e and e.message == refusal
      expect rename_song(admin, other, title, "Zaz") fails e and e.message == refusal
    }

    expect add_song(admin, "Minuit", "Diam’s") fails e and e.message == refusal

    for title in ["Lamour fou", "L'amour fou (live)"] { _ = add_song(admin, title, "Zaz") }
    rename_song(admin, song, "L’amour fou", "Zaz")
    expect admin.send(Server.songs.library()).map(it => it.name.title)
      == ["L’amour fou", "Minuit", "Lamour fou", "L'amour fou (live)"]
  })
}

test "when three programmers add a song at once, each in their own spelling, it's added once" {
  play(() => {
    simulate(only: [], () => {
      desks = List.filled_by(3, _ => signed_in("admin"))
      titles: [state.Title] = ["L'amour fou", "L’amour fou", "L'amour  fou"]
      replies = tasks.map_index(desks.size, i => {
        desks[i].post_call(Server.songs.add(SongName { title: titles[i], artist: "Zaz" }))
      })

      expect replies.map(reply => reply.status()).sorted() == [200, 400, 400]
      expect desks[0].send(Server.songs.library()).size == 1
    })
  })
}

test "a listener can't read the library or add to it" {
  play(() => {
    ann = joined("ann")
    expect ann.send(Server.songs.library()) fails e and e.kind is :forbidden
    expect add_song(ann, "Minuit") fails e and e.kind is :forbidden
  })
}

// ## Which names match

// What a name is made of, as it's read.
type Piece = omitted | plain_e | acute_e | hyphen | apostrophe | gap

// Unicode's White_Space characters.
const spaces = " \t\n\u{b}\u{c}\r\u{85}\u{a0}\u{1680}\u{2000}\u{2001}\u{2002}\u{2003}\u{2004}"
  + "\u{2005}\u{2006}\u{2007}\u{2008}\u{2009}\u{200a}\u{2028}\u{2029}\u{202f}\u{205f}\u{3000}"

fn any_char_of(choices: Str) -> Text { "{sim.one_of(choices.chars.list())}" }

// Gives one of the ways to type the name. An x after each piece keeps two gaps apart.
fn typed(pieces: [Piece]) -> Text {
  var text = "x"
  for piece in pieces {
    text.add(match piece {
      :omitted => ""
      :plain_e => any_char_of("eE")
      :acute_e => sim.one_of(["é", "É", "e\u{301}"])
      :hyphen => "-"
      :apostrophe => any_char_of("'’‘ʼ")
      :gap => List.filled_by(1 + Sim.below(3), _ => any_char_of(spaces)).join("")
    })

    text.add("x")
  }

  text
}

type Pieces = List<Piece> where it.size <= 4

fn key_as_typed(title: Pieces, artist: Pieces) -> (Text, Text) {
  Song { title: typed(title), artist: typed(artist) }.name_key()
}

test "two names match just when they read the same" (title: Pieces, artist: Pieces, other: Pieces) {
  key = key_as_typed(title, artist)
  expect key_as_typed(title, artist) == key
  expect (key_as_typed(other, artist) == key) == (other == title)
  expect (key_as_typed(title, other) == key) == (other == artist)
}

// ## Renaming a song that has been asked about

test "a closed week keeps the name that it asked about" with test_tabs {
  play(() => {
    (admin, panel) = (signed_in("admin"), panel_of(1))
    song = add_song(admin, "L'amour fou", "Zaz")
    add_to_lineup(admin, song)
    run_week(admin, panel, [song], ["D"])
    rename_song(admin, song, "Minuit", "Autre")

    phone = panel[0].open_tab("/")
    for address in ["/history", "/"] {
      phone.visit(address)
      expect phone.texts(css(".song")) == ["L'amour fou Zaz"]
      expect not phone.screen().contains("Minuit")
    }

    tab = admin.open_tab("/results")
    expect tab.texts(css(".song")) == ["L'amour fou Zaz", "L'amour fou Zaz"]
    tab.click("Download")
    expect tab.downloads()[0].text().replace(`"`, "").lines()[1]
      == "L'amour fou,Zaz,Drop it,0,0,0,1,0,0"
    for address in ["/songs", "/planning"] {
      tab.visit(address)
      expect tab.texts(css(".song")) == ["Minuit Autre"]
    }

    tab.visit("/songs/{song}")
    expect tab.texts(css(".sleeve hgroup")) == ["Minuit Autre"]
    expect tab.texts(css("tbody td:first-child")) == ["Week 1 asked as “L'amour fou” by Zaz"]
  })
}

test "a correction during a week shows from the next, and the history carries on" with test_tabs {
  play(() => {
    (admin, panel) = (signed_in("admin"), panel_of(1))
    ids = line_up(admin, ["Minuti"])
    open_week(admin)
    tab = admin.open_tab("/songs/{ids[0]}")
    tab.click("Correct the name")
    expect tab.has_text(css("dialog"), "Weeks that have already opened keep the name")
    tab.type("Title", "Minuit")
    tab.click("Save")

    phone = panel[0].open_tab("/")
    phone.click("Like it: Minuti")
    admin.send(Server.weeks.close_now(1))
    open_week(admin)
    phone.reload()
    phone.click("Tired of it: Minuit")
    admin.send(Server.weeks.close_now(2))

    tab.reload()
    expect tab.texts(css("tbody td:first-child"))
      == ["Week 2", "Week 1 asked as “Minuti” by Les Ondes"]
    expect tab.texts(css(".shifts .chip, .shifts small")) == ["Like it", "Tired of it: 1"]

    phone.click("My answers")
    expect table_rows(phone)
      == ["Minuit Les Ondes | 1 2 Week 1: asked as “Minuti” by Les Ondes | Tired of it | 2"]
    expect phone.count(css(`.step[aria-label="Week 1: Like it"]`)) == 1
  })
}

test "a correction is trimmed, and leaves alone the song's place and its excerpt" with test_tabs {
  play(() => {
    (admin, ann) = (signed_in("admin"), joined("ann"))
    song = line_up(admin, ["Minit"])[0]
    set_excerpt(admin, song)
    give_place(admin, song, :light)
    open_week(admin)
    rename_song(admin, song, "  Minuit ")
    expect admin.send(Server.songs.library()).map(it => (it.name.title, it.place))
      == [("Minuit", :light)]

    phone = ann.open_tab("/")
    phone.click("Listen to Minit")
    expect phone.attribute(css("audio"), "src") == "/excerpts/{song}?v=1"
    expect ann.get("/excerpts/{song}?v=1").bytes() == silence()
  })
}

test "a listener's history gives each other name once, with its weeks" with test_tabs {
  play(() => {
    (admin, panel) = (signed_in("admin"), panel_of(1))
    ids = line_up(admin, ["Minuit"])
    for artist in ["Zaz", "Zoé", "Zazie", "Zaz", "Zoé"] {
      rename_song(admin, ids[0], "Minuit", artist)
      run_week(admin, panel, ids, ["L"])
    }

    tab = panel[0].open_tab("/history")
    expect tab.texts(css(".asked-as"))
      == ["Weeks 1 and 4: asked as “Minuit” by Zaz", "Week 3: asked as “Minuit” by Zazie"]
    tab.click("Français")
    expect tab.texts(css(".asked-as")) == [
      "Semaines 1 et 4 : présenté sous le nom « Minuit », par Zaz",
      "Semaine 3 : présenté sous le nom « Minuit », par Zazie",
    ]
  })
}

// Renames the song up to twice, and returns its name. With so few names, old ones often come back.
fn rename_at_random(programmer: TestClient, id: Str, edit rng: random.Rng) -> SongName {
  for _ in 0..rng.below(3) {
    rename_song(programmer, id, ["Minuit", "Aube"][rng.below(2)], ["Zaz", "Zoé"][rng.below(2)])
  }

  programmer.send(Server.songs.library())[0].name
}

test "however a song is renamed, each week has the name that it opened with" {
  set_time_limit(5m)
  play(() => {
    (admin, panel) = (signed_in("admin"), panel_of(1))
    song = line_up(admin, ["Minuit", "Refrain"])[0]
    var rng = random.new(each(1..=6)), asked = Map<Int, SongName>(), answered = List<Int>()
    for week in 1..=8 {
      (name, is_listed) = (rename_at_random(admin, song, edit rng), rng.below(4) > 0)
      admin.send(Server.lineup.set_listed(song, is_listed))
      open_week(admin)
      _ = rename_at_random(admin, song, edit rng)
      if is_listed {
        asked[week] = name
        questions = panel[0].send(Server.answering.latest())?.questions else []
        expect questions.first_where(it => it.song_id == song)?.name == name
        expect admin.send(Server.planning.overview()).open_week?.titles == [name.title, "Refrain"]
        if rng.below(3) > 0 {
          give_answers(panel, week, song, "L")
          answered.push(week)
        }
      }

      admin.send(Server.weeks.close_now(week))
    }

    for week, name in asked {
      expect admin.send(Server.results.report(week))?.songs[0].name == name
    }

    trail = panel[0].send(Server.own_history.trails())[0]
    expect trail.name == answered.last().map(week => asked[week])
    expect trail.answers.map(past => past.asked_as else trail.name)
      == answered.map(week => asked[week])
    expect trail.answers.all(past => past.asked_as != trail.name)

    history = admin.send(Server.song_history.get(song))
    expect history.weeks.map(week => week.asked_as else history.song.name) == asked.values()
    expect history.weeks.all(week => week.asked_as != history.song.name)
  })
}
