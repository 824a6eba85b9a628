import server/scenarios { TestClient, kill, start }
import ./helpers {
  add_song, add_to_lineup, all_places, give_place, line_up, lined_up, open_week, run_week,
  signed_in,
}
import ./lineup
import ./main { play }
import ./planning
import ./weeks

with scenarios

// The titles in the line-up that are a single letter.
fn lined_up_letters(programmer: TestClient) -> List<Text> {
  lined_up(programmer).filter(title => title.size == 1)
}

test "due songs join while there's room, by return week and then by time in the library" {
  set_time_limit(5m)
  play(() => {
    admin = signed_in("admin")
    [x, y, z] = ["X", "Y", "Z"].map(title => add_song(admin, title)) else never
    give_place(admin, x, :resting, 2)
    for song in [z, y] { give_place(admin, song, :resting, 1) }
    others = List.filled_by(39, number => line_up(admin, ["Song {number}"])[0])
    run_week(admin, [], [], [])
    expect lined_up_letters(admin) == ["Y"]

    admin.send(Server.lineup.set_listed(others[0], false))
    expect lined_up_letters(admin) == ["Y"]
    open_week(admin)
    titles = admin.send(Server.planning.overview()).open_week?.titles else []
    expect titles.size == 39 and titles.has("Y")
    expect lined_up_letters(admin) == ["Y", "Z"]

    expect add_to_lineup(admin, x) fails e
      and e.message == "The line-up is full at 40 songs. Take one off first."
    admin.send(Server.lineup.set_listed(others[1], false))
    add_to_lineup(admin, x)
    expect lined_up_letters(admin) == ["X", "Y", "Z"]
  })
}

test "a song that's taken off joins again until it has been retested, and stays resting" {
  play(() => {
    admin = signed_in("admin")
    song = line_up(admin, ["Refrain", "B"])[1]
    give_place(admin, song, :resting, 2)
    run_week(admin, [], [], [])
    expect lined_up_letters(admin) == []
    kill()
    start([])

    for _ in 2..=3 {
      run_week(admin, [], [], [])
      expect lined_up_letters(admin) == ["B"]
      admin.send(Server.lineup.set_listed(song, false))
    }

    add_to_lineup(admin, song)
    run_week(admin, [], [], [])
    admin.send(Server.lineup.set_listed(song, false))
    run_week(admin, [], [], [])
    expect lined_up_letters(admin) == [] and all_places(admin) == [:unplaced, :resting]
  })
}

test "being on the list of the week in which a song is rested isn't its retest" {
  play(() => {
    admin = signed_in("admin")
    song = line_up(admin, ["Refrain", "B"])[1]
    open_week(admin)
    give_place(admin, song, :resting, 1)
    admin.send(Server.weeks.close_now(1))
    expect lined_up_letters(admin) == []
    open_week(admin)
    expect lined_up_letters(admin) == ["B"]
  })
}

test "a later decision ends a rest, or starts it afresh" {
  play(() => {
    admin = signed_in("admin")
    ids = line_up(admin, ["Refrain", "A", "B", "C"])
    for id in ids[1..] { give_place(admin, id, :resting, 2) }
    run_week(admin, [], [], [])
    give_place(admin, ids[1], :light)
    give_place(admin, ids[2], :resting, 2)
    run_week(admin, [], [], [])
    expect lined_up_letters(admin) == ["C"]
    run_week(admin, [], [], [])
    expect lined_up_letters(admin) == ["B", "C"]
  })
}
