// Where the promise of secrecy stops. A programmer is sent totals and shifts, and these scenes
// show how those can give one listener away, even in a week that the whole panel answered. If you
// close one of these gaps, change its scene, and what README.md says of it.
import test_tabs { css }
import server/scenarios { TestClient }
import ../share/answers { Tally }
import ../share/shifts { Shifts }
import ./helpers { invited, line_up, open_week, run_week, signed_in }
import ./main { play }
import ./people
import ./results { SongResult }

with scenarios

// `ids` has the listeners' accounts. Ann is the first, and she's the one who is given away.
data Station { programmer: TestClient, panel: List<TestClient>, ids: List<Text>, song: Text }

fn Station.new() -> Station {
  everyone = ["ann", "bo", "cy", "di", "ed", "flo"].map(name => invited(name))
  programmer = signed_in("admin")
  song = line_up(programmer, ["Minuit"])[0]
  Station {
    programmer,
    panel: everyone.map(it => copy it.0),
    ids: everyone.map(it => copy it.1),
    song,
  }
}

// Runs a week, and returns what the programmer is then shown.
fn Station.run(self, letters: Str) -> SongResult {
  run_week(@programmer, @panel, [@song], [letters])
  report = @programmer.send(Server.results.report(none)) else panic("a week has closed")
  report.songs[0]
}

fn Station.disable(self, ids: [Text]) {
  for id in ids { _ = @programmer.send(Server.people.set_disabled(id, true)) }
}

fn shifts_of(song: SongResult) -> Shifts {
  song.comparison?.shifts else panic("it's been answered before")
}

test "a week that one listener answers gives away what she said in the full week before it" {
  play(() => {
    station = Station()
    (letter, hers) = each(("L", Answer.like), ("D", Answer.dislike))
    _ = station.run("{letter}LLDD?")
    station.disable(station.ids[1..])
    shifts = shifts_of(station.run("T"))
    expect Answer.all.filter(answer => shifts.from(answer).answered() > 0) == [hers]
  })
}

test "it also gives away what she says in the full week after it" {
  play(() => {
    station = Station()
    (letter, hers) = each(("L", Answer.like), ("D", Answer.dislike))
    _ = station.run("?")
    expect shifts_of(station.run("{letter}LLDD?")).from_unknown == Tally.of([hers])
  })
}

// No week has a small turnout here, and she doesn't have to answer again.
test "if everyone else comes back, the one who doesn't is given away by subtraction" {
  play(() => {
    station = Station()
    (letter, hers) = each(("L", Answer.like), ("D", Answer.dislike))
    earlier = station.run("{letter}LLDD?").tally
    station.disable(station.ids[..1])
    shifts = shifts_of(station.run("-LTD?L"))
    expect Answer.all.filter(answer => earlier.count(answer) > shifts.from(answer).answered())
      == [hers]
  })
}

test "a listener is told, as she answers, that the counts may give her away" with test_tabs {
  play(() => {
    station = Station()
    open_week(station.programmer)
    (language, warning) = each(("en", "work out your answers"), ("fr", "en déduire vos réponses"))
    expect station.panel[0].open_tab("/?lang={language}").has_text(css("hgroup"), warning)
  })
}
