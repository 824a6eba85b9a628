// The helpers that scenes share. One that only a single file needs stays in that file.
//
// `Server.FILE.NAME(…)` makes the call that the page would, and needs that FILE to be imported. A
// client's `send` sends it and returns the result, or fails as it would on the page. `post_call`
// returns the whole reply. A helper fails too if its call is refused, which a test checks as in
// `expect undo_last(admin, id) fails e and …`.
import calls { Edit, Seen }
import test_tabs { BrowserTab, css }
import time
import server/scenarios {
  Checkpoint, Reply, TestClient, anonymous, as_user, becomes_true, checkpoint, last_as_reply,
}
import ../share/answers { Answer }
import ../share/joining { anyone_may_join }
import ../share/limits { max_excerpt_bytes }
import ../share/places { Place, RestLength }
import ./account
import ./answering
import ./decisions { PastDecision }
import ./excerpts
import ./lineup
import ./people
import ./planning
import ./playlist { ProposedSong }
import ./proposals { Proposal }
import ./reset
import ./rests { Rest }
import ./roles { Role }
import ./song_history
import ./songs
import ./state { SongName }
import ./weeks

// ## People

// A listener who has created their own account.
pub fn joined(name: Str) -> TestClient {
  if not anyone_may_join { return invited(name).0 }
  since = checkpoint()
  _ = post_join(name, none)
  as_user(name).with_login(post_join(name, mailed_code(name, since)))
}

pub fn post_join(name: Str, code: Text?) -> Reply {
  anonymous().post_call(Server.account.join(name, "{name}@example.com", "a-password", code))
}

// Returns the code in the newest mail to them, which starts with that or with a link that ends in
// it.
pub fn mailed_code(name: Str, since: Checkpoint) -> Text {
  to_them: Text = "MAIL {name.lower_ascii()}@example.com"
  expect becomes_true(20s, () => not since.outgoing_calls(to_them).is_empty())
  line = copy last_as_reply(since.outgoing_calls(to_them)).body.lines()[0]
  Text(line.cut('#').1 else line)
}

// The settings in `play` add an admin, who is `signed_in("admin")`.
pub fn signed_in(name: Str) -> TestClient {
  signing_in = Server.account.sign_in("{name}@example.com", "a-password")
  as_user(name).with_login(anonymous().post_call(signing_in))
}

// Returns the code in their link.
pub fn invite(sender: TestClient, name: Str, role: Role) -> Text {
  since = checkpoint()
  sender.send(Server.people.invite(name, "{name}@example.com", role))
  mailed_code(name, since)
}

// Returns someone who has accepted the admin's invitation, and their account's id.
pub fn invited(name: Str, role: Role = :listener) -> (TestClient, Text) {
  admin = signed_in("admin")
  anonymous().send(Server.reset.set_password(invite(admin, name, role), "a-password"))
  (signed_in(name), id_of(admin, name))
}

pub fn id_of(staff: TestClient, name: Str) -> Text {
  everyone = staff.send(Server.people.list())
  copy (everyone.first_where(it => it.email == "{name}@example.com") else panic("not listed")).id
}

pub fn panel_of(size: Int) -> List<TestClient> {
  List.filled_by(size, number => joined("listener{number}"))
}

// ## Songs and the line-up

// Returns the song's id.
pub fn add_song(programmer: TestClient, title: Str, artist: Str = "Les Ondes") -> Text {
  programmer.send(Server.songs.add(SongName { title, artist }))
}

pub fn rename_song(programmer: TestClient, id: Str, title: Str, artist: Str = "Les Ondes") {
  song = programmer.send(Server.songs.library()).first_where(it => it.id == id)
    else panic("that song isn't in the library")
  _ = programmer.send(Server.songs.rename(id, Edit.of(song.name, SongName { title, artist })))
}

// A WAV file of 8,000 bytes a second.
pub fn silence(seconds: Int = 2) -> List<u8> {
  size = 8_000 * seconds
  var wav = concat(["RIFF"])
  wav.put_le32(u32(size + 36))
  wav.extend("WAVEfmt ")
  for word in [u32(16), 0x0001_0001, 8_000, 8_000, 0x0008_0001] { wav.put_le32(word) }
  wav.extend("data")
  wav.put_le32(u32(size))
  wav.grow_by(size, 128)
  wav
}

pub fn silent_upload(seconds: Int = 2) -> calls.Upload<max_excerpt_bytes> {
  bytes = silence(seconds)
  calls.Upload { client_file_name: "hook.wav", client_content_type: "audio/wav", bytes }
}

pub fn set_excerpt(programmer: TestClient, song_id: Str, seconds: Int = 2) {
  programmer.send(Server.excerpts.set(song_id, silent_upload(seconds)))
}

pub fn add_to_lineup(programmer: TestClient, song_id: Str) {
  programmer.send(Server.lineup.set_listed(song_id, true))
}

// Adds the songs to the library and the line-up, and returns their ids.
pub fn line_up(programmer: TestClient, titles: [Str]) -> List<Text> {
  ids = titles.map(title => add_song(programmer, title))
  for id in ids { add_to_lineup(programmer, id) }
  ids
}

// The line-up's titles, from the song that has been longest in the library.
pub fn lined_up(programmer: TestClient) -> List<Text> {
  listed = programmer.send(Server.songs.library()).filter(song => song.is_in_lineup)
  listed.map(song => Text(song.name.title))
}

// ## Weeks and answers

// A scene starts on Monday, March 1.
pub fn march(day: Int) -> time.Date { time.Date.of(2027, 3, day) else panic("that's not in March") }

pub fn open_week(programmer: TestClient, last_day: time.Date = march(7)) {
  listed = programmer.send(Server.songs.library()).filter(song => song.is_in_lineup)
  number = programmer.send(Server.planning.overview()).next_number
  programmer.send(Server.weeks.open(number, Seen.of(listed.map(song => song.id)), last_day))
}

// Has the panel answer one song. `letters` has one for each listener, as in "LLT?D-", where a dash
// skips the song.
pub fn give_answers(panel: [TestClient], week: Int, song_id: Str, letters: Str) {
  for i, letter in letters.bytes {
    if letter != '-' {
      panel[i].send(Server.answering.set(song_id, week, answer_for(letter)))
    }
  }
}

table answer_for(letter: u8) -> Answer {
  'L'  => :like
  'T'  => :tired
  'D'  => :dislike
  else => :unknown
}

// The listener's answer for a song in the latest week.
pub fn answer_of(listener: TestClient, song_id: Str) -> Answer? {
  questionnaire = try listener.send(Server.answering.latest())
  questionnaire.questions.first_where(question => question.song_id == song_id)?.answer
}

// Opens a week, has the panel answer each song as `give_answers` does, and closes it.
pub fn run_week(programmer: TestClient, panel: [TestClient], song_ids: [Text], letters: [Str]) {
  number = programmer.send(Server.planning.overview()).next_number
  open_week(programmer)
  for i, song_letters in letters { give_answers(panel, number, song_ids[i], song_letters) }
  programmer.send(Server.weeks.close_now(number))
}

// The letters for `give_answers` that make totals such as "0/8/1/1", which are don't know, like,
// tired and dislike.
pub fn totaling(totals: Str) -> Text {
  counts = totals.split('/').list().map(count => count.to_int() else panic("that isn't a count"))
  List.filled_by(4, i => ["?", "L", "T", "D"][i].repeat(counts[i])).join("")
}

// Runs a week in which each song gets these totals.
pub fn run_totals(programmer: TestClient, panel: [TestClient], song_ids: [Text], totals: [Str]) {
  letters = totals.map(song_totals => totaling(song_totals))
  run_week(programmer, panel, song_ids, letters.map(song_letters => song_letters[..]))
}

// What a panel of ten says of each of these songs in `run_two_weeks`.
pub table SampleSong | title: Str | first_week: Str | second_week: Str {
  loved              | "A"        | "0/8/1/1"       | "0/8/1/1"
  worn_out           | "B"        | "0/5/4/1"       | "0/5/4/1"
  disliked           | "C"        | "0/2/1/7"       | "0/2/1/7"
  unknown            | "D"        | "6/0/0/4"       | "6/0/0/4"
  tiring             | "E"        | "0/8/1/1"       | "0/5/4/1"
}

// Lines up the songs, runs two weeks and returns their ids. Each but E then has a proposal.
pub fn run_two_weeks(
  programmer: TestClient,
  panel: [TestClient],
  samples: [SampleSong] = SampleSong.all,
) -> List<Text> {
  ids = line_up(programmer, samples.map(song => song.title))
  run_totals(programmer, panel, ids, samples.map(song => song.first_week))
  run_totals(programmer, panel, ids, samples.map(song => song.second_week))
  ids
}

// ## The playlist

// Each song's place, from the one that has been longest in the library.
pub fn all_places(programmer: TestClient) -> List<Place> {
  programmer.send(Server.songs.library()).map(song => song.place)
}

pub fn decisions_on(programmer: TestClient, song_id: Str) -> List<PastDecision> {
  programmer.send(Server.song_history.get(song_id)).decisions
}

pub fn rest_of(programmer: TestClient, song_id: Str) -> Rest? {
  programmer.send(Server.playlist.get()).placed.first_where(song => song.id == song_id)?.rest
}

pub fn shown_count(programmer: TestClient, song_id: Str) -> Seen<Int> {
  Seen.of(programmer.send(Server.song_history.get(song_id)).standing.change_count)
}

pub fn give_place(programmer: TestClient, song_id: Str, place: Place, weeks: RestLength? = none) {
  programmer.send(Server.decisions.decide(song_id, shown_count(programmer, song_id), place, weeks))
}

pub fn undo_last(programmer: TestClient, song_id: Str) {
  programmer.send(Server.decisions.undo(song_id, shown_count(programmer, song_id)))
}

// Each is written as "F dropped 1 3", with the two weeks that it rests on.
pub fn proposed(programmer: TestClient) -> List<Text> {
  programmer.send(Server.playlist.get()).proposed.map(it => {
    Proposal { place, earlier, later, .. } = copy it.proposal
    "{it.song.name.title} {place.name} {earlier.number} {later.number}"
  })
}

pub fn shown_proposals(programmer: TestClient) -> Seen<List<Proposal>> {
  Seen.of(programmer.send(Server.playlist.get()).proposed.map(it => it.proposal))
}

pub fn accept_every_proposal(programmer: TestClient) {
  programmer.send(Server.playlist.accept_all(shown_proposals(programmer)))
}

pub fn accept_proposal(programmer: TestClient, shown: ProposedSong) {
  programmer.send(Server.playlist.accept(Seen.of(shown.song.change_count), shown.proposal))
}

// ## On a page

pub fn sign_in_by_form(tab: BrowserTab, name: Str, password: Str) {
  tab.type("Email", "{name}@example.com")
  tab.type("Password", password)
  tab.click("Sign in")
}

// For when a decision's dialog is open.
pub fn choose_place(tab: BrowserTab, place: Place) { tab.click(css("dialog [value={place.name}]")) }

// Each row of the screen's table, with its cells joined by bars.
pub fn table_rows(tab: BrowserTab) -> List<Text> {
  cells = tab.texts(css("tbody td"))
  cells.chunks(tab.count(css("thead th"))).map(row => row.join(" | "))
}
