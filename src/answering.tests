import test_tabs { css }
import server/scenarios { TestClient, anonymous, kill, start, wait }
import ./helpers { add_song, answer_of, joined, line_up, march, open_week, signed_in }
import ./main { play }
import ./weeks
import ./planning

with scenarios

fn turnout(programmer: TestClient) -> Int? {
  programmer.send(Server.planning.overview()).open_week?.turnout
}

test "a listener can change an answer or take it back, and sees nobody else's" {
  play(() => {
    (admin, ann, bo) = (signed_in("admin"), joined("ann"), joined("bo"))
    song = line_up(admin, ["Minuit"])[0]
    expect ann.send(Server.answering.latest()) is none
    open_week(admin)

    ann.send(Server.answering.set(song, 1, :like))
    ann.send(Server.answering.set(song, 1, :tired))
    expect answer_of(ann, song) == :tired and turnout(admin) == 1
    expect answer_of(bo, song) is none and answer_of(admin, song) is none

    ann.send(Server.answering.set(song, 1, none))
    expect answer_of(ann, song) is none and turnout(admin) == 0
  })
}

test "answers lock when the week closes, early or at its deadline" {
  play(() => {
    (admin, ann) = (signed_in("admin"), joined("ann"))
    song = line_up(admin, ["Minuit"])[0]
    open_week(admin, march(1))
    ann.send(Server.answering.set(song, 1, :like))
    if each(true, false) { admin.send(Server.weeks.close_now(1)) } else { wait(14h) }

    for late in [some(Answer.dislike), none] {
      expect ann.send(Server.answering.set(song, 1, late)) fails e and e.message.contains("locked")
    }

    expect answer_of(ann, song) == :like
  })
}

test "a late answer to one week doesn't land in the next" {
  play(() => {
    (admin, ann) = (signed_in("admin"), joined("ann"))
    song = line_up(admin, ["Minuit"])[0]
    open_week(admin)
    admin.send(Server.weeks.close_now(1))
    open_week(admin)
    expect ann.send(Server.answering.set(song, 1, :like)) fails e and e.message.contains("locked")
    expect answer_of(ann, song) is none
  })
}

test "only a listener can answer, and only for a song on the week's list" {
  play(() => {
    (admin, ann) = (signed_in("admin"), joined("ann"))
    song = line_up(admin, ["Minuit"])[0]
    open_week(admin)
    unlisted = add_song(admin, "Aube")
    expect admin.send(Server.answering.set(song, 1, :like)) fails e and e.kind is :forbidden
    expect anonymous().send(Server.answering.set(song, 1, :like)) fails e and e.kind is :signed_out
    expect ann.send(Server.answering.set(unlisted, 1, :like)) fails e and e.kind is :not_found
    expect ann.send(Server.answering.set(song, 2, :like)) fails e and e.kind is :not_found
    expect turnout(admin) == 0
  })
}

test "an old answer that's sent again after a crash doesn't undo a newer one" {
  play(() => {
    (admin, ann) = (signed_in("admin"), joined("ann"))
    song = line_up(admin, ["Minuit"])[0]
    open_week(admin)
    same_call = ann.with_header("idempotency-key", "first-answer")
    same_call.send(Server.answering.set(song, 1, :like))
    ann.send(Server.answering.set(song, 1, :tired))
    kill()
    start([])
    same_call.send(Server.answering.set(song, 1, :like))
    expect answer_of(ann, song) == :tired
  })
}

// ## Through the page

test "a listener answers each song, changes their mind, and clears one" with test_tabs {
  play(() => {
    (admin, ann) = (signed_in("admin"), joined("ann"))
    tab = ann.open_tab("/")
    expect tab.is_visible("The first songs are on their way")
    ids = line_up(admin, ["Minuit", "Aube"])
    open_week(admin)
    wait(2s)
    expect tab.is_visible("Week 1 · Open until midnight on Sunday, March 7, 2027, Paris time")
    expect tab.texts(css(".song strong")).sorted() == ["Aube", "Minuit"]

    tab.click("Like it: Minuit")
    tab.click("Tired of it: Minuit")
    expect tab.is_visible("1 of 2 answered")
    expect tab.texts(css("[aria-pressed=true]")) == ["Tired of it"]
    tab.click("Don't know it: Aube")
    expect tab.has_text(css(".progress"), "Thank you!")
    expect answer_of(ann, ids[0]) == :tired and answer_of(ann, ids[1]) == :unknown

    tab.click("Clear my answer: Minuit")
    expect tab.is_visible("1 of 2 answered") and answer_of(ann, ids[0]) is none
  })
}

test "an answer that arrives after the week closes is refused, and the page says why"
    with test_tabs {
  play(() => {
    admin = signed_in("admin")
    _ = line_up(admin, ["Minuit"])
    open_week(admin)
    tab = joined("ann").open_tab("/")
    tab.click("Like it: Minuit")
    tab.set_network(:late_request(2s))
    tab.click("Dislike it: Minuit")
    admin.send(Server.weeks.close_now(1))
    wait(6s)
    expect tab.has_text(css("body"), "This week has closed, so its answers are locked.")
    expect tab.texts(css(".chip")) == ["Like it"] and tab.count(css(".choice")) == 0
  })
}

test "an answer is saved if a reply is lost, and goes back if it can't be saved" with test_tabs {
  play(() => {
    (admin, ann) = (signed_in("admin"), joined("ann"))
    song = line_up(admin, ["Minuit"])[0]
    open_week(admin)
    tab = ann.open_tab("/")
    tab.set_network(:lost_reply(1))
    tab.click("Like it: Minuit")
    wait(45s)
    expect answer_of(ann, song) == :like

    tab.set_network(:offline)
    tab.click("Dislike it: Minuit")
    expect tab.texts(css("[aria-pressed=true]")) == ["Dislike it"]
    wait(1m)
    expect tab.texts(css("[aria-pressed=true]")) == ["Like it"]
    expect tab.has_text(css("body"), "The server can't be reached")
  })
}

test "a listener can have the page in French, refusals included" with test_tabs {
  play(() => {
    admin = signed_in("admin")
    _ = line_up(admin, ["Minuit"])
    open_week(admin)
    tab = joined("ann").open_tab("/")
    tab.click("Français")
    expect tab.texts(css(".choice"))
      == ["Je ne connais pas", "J’aime", "Trop entendu", "Je n’aime pas"]
    tab.visit("/songs/unknown/address")
    expect tab.is_visible("Il n’y a rien à cette adresse.")

    tab.visit("/")
    tab.set_network(:late_request(2s))
    tab.click(css(".choice.tone-like"))
    admin.send(Server.weeks.close_now(1))
    wait(6s)
    expect tab.has_text(css("body"), "ses réponses sont verrouillées")
  })
}
