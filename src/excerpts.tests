import test_tabs { css }
import server/scenarios { TestClient, anonymous }
import ./account { joined, signed_in }
import ./main { play }
import ./songs { add_song }
import ./weeks { line_up, open_week }

with scenarios

// Two seconds of silence, as a WAV file of 8,000 bytes a second.
fn silence() -> List<u8> {
  var wav = concat(["RIFF"])
  wav.put_le32(16_036)
  wav.extend("WAVEfmt ")
  for word in [u32(16), 0x0001_0001, 8_000, 8_000, 0x0008_0001] { wav.put_le32(word) }
  wav.extend("data")
  wav.put_le32(16_000)
  wav.grow_by(16_000, 128)
  wav
}

pub fn hook() -> calls.Upload<max_excerpt_bytes> {
  calls.Upload { client_file_name: "hook.wav", client_content_type: "audio/wav", bytes: silence() }
}

pub fn add_excerpt(programmer: TestClient, song_id: Str) {
  programmer.send(Server.excerpts.set(song_id, hook()))
}

test "a listener can only hear a song once it has been put to the panel" {
  play(() => {
    (admin, ann) = (signed_in("admin"), joined("ann"))
    song = line_up(admin, ["Minuit"])[0]
    add_excerpt(admin, song)
    expect admin.get("/excerpts/{song}").status() == 200
    expect ann.get("/excerpts/{song}").status() == 404

    open_week(admin)
    expect ann.get("/excerpts/{song}").bytes() == silence()
    expect anonymous().get("/excerpts/{song}").status() == 401
    expect add_excerpt(ann, song) fails e and e.kind is :forbidden
  })
}

test "a programmer adds an excerpt, but not one that only has a sound's name" with test_tabs {
  play(() => {
    admin = signed_in("admin")
    song = add_song(admin, "Minuit")
    tab = admin.open_tab("/songs/{song}")
    tab.add_file("notes.mp3", "audio/mpeg", "just some words")
    tab.drop_files(css(".excerpt"), ["notes.mp3"])
    expect tab.has_text(css("body"), "Choose a sound file, such as an MP3.")

    tab.add_file("hook.wav", "audio/wav", silence())
    tab.drop_files(css(".excerpt"), ["hook.wav"])
    expect tab.attribute(css("audio"), "src") == "/excerpts/{song}"
    tab.click("Remove the excerpt")
    tab.click("Remove")
    expect admin.get("/excerpts/{song}").status() == 404
  })
}

test "a listener plays one excerpt at a time" with test_tabs {
  play(() => {
    admin = signed_in("admin")
    ids = line_up(admin, ["Minuit", "Aube", "Midi"])
    for id in ids[..2] { add_excerpt(admin, id) }
    open_week(admin)
    tab = joined("ann").open_tab("/")
    expect not tab.is_visible("Listen to Midi")
    tab.click("Listen to Minuit")
    tab.click("Listen to Aube")
    expect tab.count(css("audio")) == 1
      and tab.attribute(css("audio"), "src") == "/excerpts/{ids[1]}"
    tab.click("Stop Aube")
    expect tab.count(css("audio")) == 0
  })
}
