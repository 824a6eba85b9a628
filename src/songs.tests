import test_tabs { css }
import server/scenarios { TestClient }
import ./account { joined, signed_in }
import ./main { play }

with scenarios

// Returns the song's id.
pub fn add_song(programmer: TestClient, title: Str, artist: Str = "Les Ondes") -> Text {
  programmer.send(Server.songs.add(SongName { title, artist }))
}

test "a programmer adds a song, but can't add it again in another spelling" with test_tabs {
  play(() => {
    tab = signed_in("admin").open_tab("/songs")
    for (title, artist) in [(" Été ", "Zoé"), ("ÉTÉ", "zoé ")] {
      tab.type("Title", title)
      tab.type("Artist", artist)
      tab.click("Add song")
    }

    expect tab.is_visible("That song is already in the library.")
    expect tab.texts(css("tbody .song strong")) == ["Été"]
  })
}

test "a song can be corrected, but not into another song" {
  play(() => {
    admin = signed_in("admin")
    (id, _) = (add_song(admin, "Minit"), add_song(admin, "Aube"))
    typo = SongName { title: "Minit", artist: "Les Ondes" }
    clash = Server.songs.rename(id, Edit.of(typo, SongName { ..typo, title: "aube" }))
    expect admin.send(clash) fails e and e.kind is :invalid

    _ = admin.send(Server.songs.rename(id, Edit.of(typo, SongName { ..typo, title: "Minuit" })))
    expect admin.send(Server.songs.library()).map(song => song.name.title) == ["Minuit", "Aube"]
    expect admin.send(Server.songs.delete(id, Seen.of(typo))) fails e
      and e.code == "changed_elsewhere"
  })
}

test "a listener can't read the library or add to it" {
  play(() => {
    ann = joined("ann")
    expect ann.send(Server.songs.library()) fails e and e.kind is :forbidden
    expect add_song(ann, "Minuit") fails e and e.kind is :forbidden
  })
}
