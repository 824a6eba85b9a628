import random
import test_server
import test_tabs { BrowserTab, css }
import server/scenarios { TestClient, anonymous, becomes_true, wait }
import ./helpers { add_song, joined, line_up, open_week, set_excerpt, signed_in, silence }
import ./main { play }

with scenarios

test "a listener can only hear a song once it has been put to the panel" {
  play(() => {
    (admin, ann) = (signed_in("admin"), joined("ann"))
    song = line_up(admin, ["Minuit"])[0]
    set_excerpt(admin, song)
    expect admin.get("/excerpts/{song}").status() == 200
    expect ann.get("/excerpts/{song}").status() == 404

    open_week(admin)
    expect ann.get("/excerpts/{song}").bytes() == silence()
    expect anonymous().get("/excerpts/{song}").status() == 401
    expect set_excerpt(ann, song) fails e and e.kind is :forbidden
  })
}

test "a programmer adds an excerpt, but not one that only has a sound's name" with test_tabs {
  play(() => {
    admin = signed_in("admin")
    song = add_song(admin, "Minuit")
    tab = admin.open_tab("/songs/{song}")
    tab.add_file("notes.mp3", "audio/mpeg", "just some words")
    tab.drop_files(css(".excerpt"), ["notes.mp3"])
    expect tab.has_text(css("body"), "Choose a sound file, such as an MP3.")

    tab.add_file("hook.wav", "audio/wav", silence())
    tab.drop_files(css(".excerpt"), ["hook.wav"])
    expect tab.attribute(css("audio"), "src") == "/excerpts/{song}?v=1"
    tab.click("Remove the excerpt")
    tab.click("Remove")
    expect admin.get("/excerpts/{song}").status() == 404
  })
}

test "a listener plays one excerpt at a time" with test_tabs {
  play(() => {
    admin = signed_in("admin")
    ids = line_up(admin, ["Minuit", "Aube", "Midi"])
    for id in ids[..2] { set_excerpt(admin, id) }
    open_week(admin)
    tab = joined("ann").open_tab("/")
    expect not tab.is_visible("Listen to Midi")
    tab.click("Listen to Minuit")
    tab.click("Listen to Aube")
    expect tab.count(css("audio")) == 1
      and tab.attribute(css("audio"), "src") == "/excerpts/{ids[1]}?v=1"
    tab.click("Stop Aube")
    expect tab.count(css("audio")) == 0
  })
}

// ## Choosing another file while one is being sent

fn seconds_of(recording: [u8]) -> Int { (recording.size - 44) / 8_000 }

fn saved_seconds(programmer: TestClient, song_id: Str) -> Int? {
  reply = programmer.get("/excerpts/{song_id}")
  if reply.status() == 404 { none } else { seconds_of(reply.bytes()) }
}

fn choose_file(tab: BrowserTab, seconds: Int) {
  tab.add_file("{seconds}.wav", "audio/wav", silence(seconds))
  tab.type(css("input[type=file]"), "{seconds}.wav")
}

test "a song keeps the file that was chosen last, and another song's is saved too" with test_tabs {
  set_time_limit(5m)
  play(() => {
    admin = signed_in("admin")
    (song, other) = (add_song(admin, "Minuit"), add_song(admin, "Aube"))
    tab = admin.open_tab("/songs/{other}")
    tab.set_network(:late_request(10s))
    choose_file(tab, 5)
    tab.click("Songs")
    tab.click(css("a", text: "Minuit Les Ondes"))

    // These are 4 MB and 160 KB.
    (first, last) = each((500, 20), (20, 500))
    tab.set_network(:late_request(16s))
    choose_file(tab, first)
    wait(1s)
    choose_file(tab, last)
    wait(1m)
    expect saved_seconds(admin, song) == last and saved_seconds(admin, other) == 5
  })
}

test "a file that failed in an outage can't be tried again once another is chosen" with test_tabs {
  play(() => {
    admin = signed_in("admin")
    song = add_song(admin, "Minuit")
    tab = admin.open_tab("/songs/{song}")
    tab.set_network(:offline)
    choose_file(tab, 1)
    expect becomes_true(2m, () => tab.has_text(css(".uploads"), "Try again"))
    tab.set_network(:ok)
    choose_file(tab, 2)
    wait(1m)
    expect saved_seconds(admin, song) == 2 and tab.count(css(".uploads li")) == 0
  })
}

test "a file that's waiting stays in view, and can be canceled, after an earlier one is saved"
    with test_tabs {
  play(() => {
    admin = signed_in("admin")
    song = add_song(admin, "Minuit")
    tab = admin.open_tab("/songs/{song}")
    tab.set_network(:late_reply(20s))
    choose_file(tab, 1)
    choose_file(tab, 2)
    wait(5s)
    expect tab.is_visible("Remove the excerpt")
    expect tab.texts(css(".uploads li")) == ["1.wav Cancel", "2.wav Cancel"]
    tab.click(css(".uploads li:last-child button"))
    wait(1m)
    expect saved_seconds(admin, song) == 1 and tab.count(css(".uploads li")) == 0
  })
}

// What may become of an upload on its way.
const links: [test_server.NetworkMode] = [
  :ok,
  :late_request(4s),
  :late_request(20s),
  :late_reply(10s),
  :lost_request(2),
  :lost_reply(2),
]

// Lets time pass on a song's page. Only an upload that it lists can be saved meanwhile.
fn watch(admin: TestClient, tab: BrowserTab, song_id: Str, time: Duration) {
  (before, listed) = (saved_seconds(admin, song_id), tab.texts(css(".uploads li")))
  wait(time)
  after = saved_seconds(admin, song_id)
  if after != before {
    expect after is some(seconds)
      and listed.any(row => row.starts_with("{seconds}.wav") and row.contains("Cancel"))
  }
}

test "whatever delays its uploads, a song ends up with the file that was chosen last"
    with test_tabs {
  set_time_limit(5m)
  play(() => {
    admin = signed_in("admin")
    ids = ["A", "B"].map(title => add_song(admin, title))
    tab = admin.open_tab("/songs/{ids[0]}")
    var rng = random.new(each(1..=12)), shown = 0, chosen: List<Int?> = [none, none]
    for seconds in 1..=8 {
      if rng.below(3) == 0 {
        shown = rng.below(2)
        tab.click("Songs")
        tab.click(css("a", text: "{["A", "B"][shown]} Les Ondes"))
      }

      if tab.is_visible("Remove the excerpt") {
        tab.set_network(:ok)
        tab.click("Remove the excerpt")
        tab.click("Remove")
      }

      tab.set_network(links[rng.below(links.size)], optional: true)
      choose_file(tab, seconds)
      chosen[shown] = seconds
      watch(admin, tab, ids[shown], [1s, 1s, 6s][rng.below(3)])
    }

    for _ in 1..=6 { watch(admin, tab, ids[shown], 10s) }
    expect ids.map(id => saved_seconds(admin, id)) == chosen and tab.count(css(".uploads li")) == 0
  })
}

// ## Replacing an excerpt

// A test can't play sound. This does what Chromium's player does, which is to fetch each address
// once and keep what it got until the page is reloaded.
data Ears { client: TestClient, tab: BrowserTab, kept: Map<Text, Int> = Map() }

// How long the recording in the page's player is, if there's a player.
fn Ears.hear(edit self) -> Int? {
  if @tab.count(css("audio")) == 0 { return none }
  address = @tab.attribute(css("audio"), "src") else panic("a player has an address")
  if not @kept.has(address) { @kept[address] = seconds_of(@client.get(address).bytes()) }
  @kept.get(address)
}

fn Ears.play_and_stop(edit self) -> Int? {
  if not @tab.is_visible("Listen to Minuit") { return none }
  @tab.click("Listen to Minuit")
  heard = @hear()
  @tab.click("Stop Minuit")
  heard
}

fn ears_of(client: TestClient, address: Str) -> Ears {
  Ears { client, tab: client.open_tab(address) }
}

test "a page that has played an excerpt plays its replacement, with no reload" with test_tabs {
  set_time_limit(5m)
  play(() => {
    admin = signed_in("admin")
    song = line_up(admin, ["Minuit"])[0]
    set_excerpt(admin, song, 10)
    open_week(admin)
    var desk = ears_of(admin, "/songs/{song}")
    var ann = ears_of(joined("ann"), "/"), bo = ears_of(joined("bo"), "/")
    expect desk.hear() == 10 and ann.play_and_stop() == 10 and bo.play_and_stop() == 10

    bo.tab.click("My answers")
    desk.tab.click("Remove the excerpt")
    desk.tab.click("Remove")
    desk.tab.add_file("hook.wav", "audio/wav", silence(20))
    desk.tab.type(css("input[type=file]"), "hook.wav")
    wait(10s)
    bo.tab.click("This week")
    expect desk.hear() == 20 and ann.play_and_stop() == 20 and bo.play_and_stop() == 20
  })
}

// What a listener's page is doing as the excerpt changes. One that's `behind` plays it after the
// change is saved, and before it has heard of that.
type Doing = nothing | playing | elsewhere | behind

test "once any change of excerpt has reached a page, it plays just what the song has"
    with test_tabs {
  set_time_limit(10m)
  play(() => {
    admin = signed_in("admin")
    song = line_up(admin, ["Minuit"])[0]
    open_week(admin)
    var desk = ears_of(admin, "/songs/{song}"), ann = ears_of(joined("ann"), "/")
    var rng = random.new(each(1..=4)), saved: Int? = none
    for _ in 1..=10 {
      doing = Doing.all[rng.below(4)]
      if doing is :playing and saved is not none { ann.tab.click("Listen to Minuit") }
      if doing is :elsewhere { ann.tab.click("My answers") }
      if doing is :behind { ann.tab.set_network(:offline, optional: true) }

      // With only two recordings, an earlier one often comes back.
      saved = if saved is not none and rng.below(3) == 0 { none } else { some(1 + rng.below(2)) }
      match saved {
        some(seconds) => set_excerpt(admin, song, seconds)
        none => admin.send(Server.excerpts.remove(song))
      }

      if doing is :behind and saved is not none { _ = ann.play_and_stop() }
      ann.tab.set_network(:ok)
      wait(10s)
      if doing is :elsewhere { ann.tab.click("This week") }

      // A listener's player starts as it's drawn, so none may be there until she asks.
      expect ann.hear() is none
      expect desk.hear() == saved and ann.play_and_stop() == saved
    }
  })
}
