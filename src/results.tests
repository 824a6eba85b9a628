import tasks
import test_tabs { css }
import server/scenarios { TestClient, kill, start, wait }
import ../share/answers { Tally }
import ./answering
import ./helpers {
  answer_of, give_answers, invited, joined, line_up, march, open_week, panel_of, run_week,
  signed_in, table_rows,
}
import ./main { play }
import ./people
import ./weeks

with scenarios

fn results_of(programmer: TestClient, week: Int) -> List<SongResult> {
  counted = programmer.send(Server.results.report(week)) else panic("a week was named")
  counted.songs
}

test "each song is counted among those who answered it, and only for a programmer" {
  play(() => {
    (admin, panel) = (signed_in("admin"), panel_of(5))
    run_week(admin, panel, line_up(admin, ["Minuit", "Aube", "Midi"]), ["LLT?D", "?-?D-"])
    expect results_of(admin, 1).map(result => result.tally) == [
      Tally { unknown: 1, like: 2, tired: 1, dislike: 1 },
      Tally { unknown: 2, dislike: 1 },
      Tally {},
    ]
    expect panel[0].send(Server.results.report(1)) fails e and e.kind is :forbidden
  })
}

test "there are no results until the deadline, and they outlast a crash" {
  play(() => {
    (admin, panel) = (signed_in("admin"), panel_of(2))
    song = line_up(admin, ["Minuit"])[0]
    open_week(admin, march(1))
    give_answers(panel, 1, song, "LT")
    expect admin.send(Server.results.report(none)) is none
    expect admin.send(Server.results.report(1)) fails e and e.message.contains("when it closes")

    wait(14h + 1m)
    kill()
    start([])
    expect results_of(admin, 1)[0].tally == Tally { like: 1, tired: 1 }
  })
}

test "the same listeners are followed from the last week in which the song had answers" {
  play(() => {
    (admin, panel) = (signed_in("admin"), panel_of(5))
    ids = line_up(admin, ["Minuit", "Aube"])
    run_week(admin, panel, ids, ["LLL?-", "?????"])
    run_week(admin, panel, ids, ["-----", "LL---"])
    run_week(admin, panel, ids, ["TL-LT", "D-LLL"])
    expect results_of(admin, 1)[0].comparison is none

    [midnight, dawn] = results_of(admin, 3).filter_map(result => result.comparison) else never
    expect midnight.week == 1 and midnight.shifts.listeners() == 3
    expect midnight.shifts.from_like == Tally { like: 1, tired: 1 }
    expect midnight.shifts.from_unknown == Tally { like: 1 }
    expect dawn.week == 2 and dawn.shifts.listeners() == 1
    expect dawn.shifts.from_like == Tally { dislike: 1 }
  })
}

test "answers still count once their listener is disabled, or has become a programmer" {
  play(() => {
    (admin, (ann, ann_id), (bo, bo_id)) = (signed_in("admin"), invited("ann"), invited("bo"))
    song = line_up(admin, ["Minuit"])[0]
    open_week(admin)
    give_answers([ann, copy bo], 1, song, "LT")
    _ = admin.send(Server.people.set_disabled(ann_id, true))
    _ = admin.send(Server.people.set_role(bo_id, :programmer))
    expect bo.send(Server.answering.set(song, 1, none)) fails e and e.kind is :forbidden

    bo.send(Server.weeks.close_now(1))
    expect results_of(admin, 1)[0].tally == Tally { like: 1, tired: 1 }
  })
}

test "when answers race with the close, just those that were accepted are counted" {
  play(() => {
    simulate(only: [], () => {
      (admin, panel) = (signed_in("admin"), panel_of(4))
      song = line_up(admin, ["Minuit"])[0]
      open_week(admin)
      replies = tasks.map_index(panel.size + 1, i => {
        listener = panel.get(i) else return admin.post_call(Server.weeks.close_now(1))
        listener.post_call(Server.answering.set(song, 1, :like))
      })

      accepted = replies[..panel.size].count(reply => reply.status() == 200)
      expect results_of(admin, 1)[0].tally == Tally { like: accepted }
      expect panel.count(listener => answer_of(listener, song) == :like) == accepted
    })
  })
}

test "a week is counted once and in full, even if the server crashes or its disk fails" {
  play(() => {
    (admin, panel) = (signed_in("admin"), panel_of(2))
    ids = line_up(admin, ["Minuit", "Aube"])
    open_week(admin)
    give_answers(panel, 1, ids[0], "LT")
    give_answers(panel, 1, ids[1], "?D")
    same_call = admin.with_header("idempotency-key", "closing")
    _ = simulate(() => same_call.post_call(Server.weeks.close_now(1)))
    same_call.send(Server.weeks.close_now(1))
    expect results_of(admin, 1).map(song => song.tally)
      == [Tally { like: 1, tired: 1 }, Tally { unknown: 1, dislike: 1 }]
  })
}

// ## Through the page

test "each song is under its advice, with the reason and the figures" with test_tabs {
  play(() => {
    (admin, panel) = (signed_in("admin"), panel_of(10))
    ids = line_up(admin, ["Hit", "Old", "Dud", "New", "Torn", "Skipped"])
    run_week(admin, panel, ids, ["LLLLLLLL??", "LLLLLL----"])
    run_week(admin, panel, ids, [
      "LLLLLLTDL?", "TTTL?-TL?D", "DDDLT?????", "DDDD??????", "LLDD------",
    ])
    tab = admin.open_tab("/results")
    expect tab.is_visible("Advice from week 2") and tab.has_text(css("hgroup"), "10 listeners took")

    expect tab.texts(css(".verdict.tone-like strong")) == ["Hit"]
    expect tab.texts(css(".verdict.tone-unknown strong")) == ["Torn", "New", "Skipped"]
    expect tab.texts(css(".verdict.tone-tired strong")) == ["Old"]
    expect tab.texts(css(".verdict.tone-dislike strong")) == ["Dud"]
    expect tab.texts(css(".verdict .count")) == ["1", "3", "1", "1"]
    expect tab.texts(css(".entry p")) == [
      "Liked by 7 of the 9 who know it.",
      "No clear view: liked by 2 of the 4 who know it.",
      "Known to only 4 of the 10 who answered.",
      "Nobody answered.",
      "Worn out for 4 of the 7 who know it.",
      "Disliked by 3 of the 5 who know it.",
    ]
    expect tab.texts(css(".verdict .chip")) == ["Few answers", "Fading", "Few answers"]
    expect table_rows(tab) == [
      "Torn Les Ondes |  | 4 | 100% | 50% | 0% | 50% | – | Give it time",
      "Hit Les Ondes |  | 10 | 90% | 77% | 11% | 11% | 1 of 8 | Play heavily",
      "Old Les Ondes |  | 9 | 77% | 28% | 57% | 14% | 3 of 5 | Rest it",
      "Dud Les Ondes |  | 10 | 50% | 20% | 20% | 60% | – | Drop it",
      "New Les Ondes |  | 10 | 40% | 0% | 0% | 100% | – | Give it time",
      "Skipped Les Ondes |  | 0 | – | – | – | – | – | Give it time",
    ]
    expect tab.count(css(`.bar[aria-label="Dislike it: 4, Don't know it: 6"]`)) == 1
    expect tab.texts(css(".unsure")) == ["0%", "0%", "100%"]
    parts = tab.bounding_boxes(css(`.bar[aria-label^="Dislike it: 4"] > span`))
    expect (parts[0].width * 10.0 / (parts[0].width + parts[1].width)).round() == 4.0

    expect not tab.is_visible("Week 3")
    tab.click("Week 1")
    expect tab.texts(css(".verdict.tone-like strong")) == ["Hit", "Old"]
  })
}

test "every screen that advises on a song marks the advice just when it has under ten answers"
    with test_tabs {
  set_time_limit(5m)
  play(() => {
    (admin, panel, count) = (signed_in("admin"), panel_of(10), each(0, 1, 9, 10))
    ids = line_up(admin, ["Minuit"])

    // In the second case the mark has to follow the latest answers, and not the earlier ones.
    if count > 0 and each(false, true) { run_week(admin, panel, ids, ["L".repeat(11 - count)]) }

    run_week(admin, panel, ids, ["D".repeat(count)])
    tab = admin.open_tab("/")
    for address in ["/results", "/songs/{ids[0]}", "/songs", "/planning"] {
      tab.visit(address)
      expect (address, tab.is_visible("Few answers")) == (address, 0 < count < 10)
    }
  })
}

test "the results screen is empty until a week closes, and refuses a listener" with test_tabs {
  play(() => {
    admin = signed_in("admin")
    _ = line_up(admin, ["Minuit"])
    open_week(admin)
    expect admin.open_tab("/results").is_visible("No results yet")
    expect admin.open_tab("/results?week=1").is_visible("That week's results come when it closes.")
    expect not joined("ann").open_tab("/results").has_text(css("body"), "Advice")
  })
}

test "a week downloads as a spreadsheet, in which a title can't run as a formula" with test_tabs {
  play(() => {
    (admin, panel) = (signed_in("admin"), panel_of(6))
    ids = line_up(admin, ["=1+1"])
    run_week(admin, panel, ids, ["LLLL??"])
    run_week(admin, panel, ids, ["TTLT?L"])
    tab = admin.open_tab("/results")
    tab.click("Download")
    expect tab.downloads()[0].name == "week-2.csv"
    expect tab.downloads()[0].body.starts_with("\u{feff}")
    expect tab.downloads()[0].text().replace(`"`, "").lines() == [
      "Title,Artist,Advice,Don't know it,Like it,Tired of it,Dislike it,Returning fans,Fans now tired",
      "'=1+1,Les Ondes,Rest it,1,2,3,0,4,3",
    ]
  })
}

test "the spreadsheet has semicolons in French" with test_tabs {
  play(() => {
    (admin, panel) = (signed_in("admin"), panel_of(1))
    run_week(admin, panel, line_up(admin, ["Minuit"]), ["T"])
    tab = admin.open_tab("/results")
    tab.click("Français")
    tab.click("Télécharger")
    expect tab.downloads()[0].text().lines()[1].ends_with(";0;0;1;0;0;0")
  })
}

test "changing the language stays on the week that's showing" with test_tabs {
  play(() => {
    admin = signed_in("admin")
    ids = line_up(admin, ["Minuit"])
    for _ in 1..=2 { run_week(admin, [], ids, []) }
    tab = admin.open_tab("/results?week=1")
    tab.click("Français")
    expect tab.texts(css("h1")) == ["Conseils de la semaine 1"]
    tab.click("English")
    expect tab.texts(css("h1")) == ["Advice from week 1"]
  })
}
