import server/scenarios { TestClient, anonymous, kill, start, wait }
import ./account { joined, signed_in }
import ./main { play }
import ./songs { add_song }
import ./weeks { line_up, march, open_week }
import ./planning

with scenarios

// The listener's answer for a song in the latest week.
pub fn answer_of(listener: TestClient, song_id: Str) -> Answer? {
  questionnaire = try listener.send(Server.answering.latest())
  questionnaire.questions.first_where(question => question.song_id == song_id)?.answer
}

fn turnout(programmer: TestClient) -> Int? {
  programmer.send(Server.planning.overview()).open_week?.turnout
}

test "a listener can change an answer or take it back, and sees nobody else's" {
  play(() => {
    (admin, ann, bo) = (signed_in("admin"), joined("ann"), joined("bo"))
    song = line_up(admin, ["Minuit"])[0]
    expect ann.send(Server.answering.latest()) is none
    open_week(admin)

    ann.send(Server.answering.set(song, 1, :like))
    ann.send(Server.answering.set(song, 1, :tired))
    expect answer_of(ann, song) == :tired and turnout(admin) == 1
    expect answer_of(bo, song) is none and answer_of(admin, song) is none

    ann.send(Server.answering.set(song, 1, none))
    expect answer_of(ann, song) is none and turnout(admin) == 0
  })
}

test "answers lock when the week closes, early or at its deadline" {
  play(() => {
    (admin, ann) = (signed_in("admin"), joined("ann"))
    song = line_up(admin, ["Minuit"])[0]
    open_week(admin, march(1))
    ann.send(Server.answering.set(song, 1, :like))
    if each(true, false) { admin.send(Server.weeks.close_now(1)) } else { wait(14h) }

    for late in [some(Answer.dislike), none] {
      expect ann.send(Server.answering.set(song, 1, late)) fails e and e.message.contains("locked")
    }

    expect answer_of(ann, song) == :like
  })
}

test "a late answer to one week doesn't land in the next" {
  play(() => {
    (admin, ann) = (signed_in("admin"), joined("ann"))
    song = line_up(admin, ["Minuit"])[0]
    open_week(admin)
    admin.send(Server.weeks.close_now(1))
    open_week(admin)
    expect ann.send(Server.answering.set(song, 1, :like)) fails e and e.message.contains("locked")
    expect answer_of(ann, song) is none
  })
}

test "only a listener can answer, and only for a song on the week's list" {
  play(() => {
    (admin, ann) = (signed_in("admin"), joined("ann"))
    song = line_up(admin, ["Minuit"])[0]
    open_week(admin)
    unlisted = add_song(admin, "Aube")
    expect admin.send(Server.answering.set(song, 1, :like)) fails e and e.kind is :forbidden
    expect anonymous().send(Server.answering.set(song, 1, :like)) fails e and e.kind is :signed_out
    expect ann.send(Server.answering.set(unlisted, 1, :like)) fails e and e.kind is :not_found
    expect ann.send(Server.answering.set(song, 2, :like)) fails e and e.kind is :not_found
    expect turnout(admin) == 0
  })
}

test "an old answer that's sent again after a crash doesn't undo a newer one" {
  play(() => {
    (admin, ann) = (signed_in("admin"), joined("ann"))
    song = line_up(admin, ["Minuit"])[0]
    open_week(admin)
    same_call = ann.with_header("idempotency-key", "first-answer")
    same_call.send(Server.answering.set(song, 1, :like))
    ann.send(Server.answering.set(song, 1, :tired))
    kill()
    start([])
    same_call.send(Server.answering.set(song, 1, :like))
    expect answer_of(ann, song) == :tired
  })
}
