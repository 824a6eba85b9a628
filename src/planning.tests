import test_tabs { css }
import server/scenarios { wait }
import ../share/answers { Tally }
import ./helpers {
  add_song, give_answers, invited, line_up, open_week, panel_of, run_week, signed_in,
}
import ./main { play }
import ./people
import ./results
import ./songs
import ./weeks
import ./song_history

with scenarios, test_tabs

test "a programmer makes a line-up, opens the week, moves its deadline and closes it" {
  play(() => {
    admin = signed_in("admin")
    _ = (add_song(admin, "Été"), add_song(admin, "Hiver"))
    tab = admin.open_tab("/")
    expect tab.address() == "/planning" and tab.is_disabled("Open week 1")
    for title in ["Minuit", "Aube"] {
      tab.type("Title", title)
      tab.type("Artist", "Zoé")
      tab.click("Add song")
    }

    tab.type("Add from the library", "ete")
    tab.click(css("[role=option]"))
    tab.click("Take Aube off the line-up")
    expect tab.texts(css(".lineup strong")) == ["Été", "Minuit"]

    tab.click("Open week 1")
    expect tab.is_visible("Open until midnight on Sunday, March 7, 2027, Paris time")
    expect tab.is_visible("2 songs on the list") and tab.is_visible("Line-up for week 2")
    tab.type("Last day", "2027-03-09")
    tab.click("Move the deadline")
    expect tab.is_visible("Open until midnight on Tuesday, March 9, 2027, Paris time")

    tab.click("Close now")
    tab.click("Close and count")
    expect admin.send(Server.planning.overview()).open_week is none
    expect tab.is_visible("Advice from week 1")
  })
}

test "a programmer is stopped once from opening a line-up that a colleague has just changed" {
  play(() => {
    (admin, (pia, _)) = (signed_in("admin"), invited("pia", :programmer))
    _ = line_up(admin, ["Minuit"])
    tab = admin.open_tab("/planning")
    _ = line_up(pia, ["Aube"])
    wait(3s)
    tab.click("Open week 1")
    expect tab.has_text(css("body"), "has changed since")
    tab.click("Open week 1")
    expect tab.is_visible("2 songs on the list")
  })
}

test "while a week is open, a programmer learns its turnout and no total" {
  play(() => {
    admin = signed_in("admin")
    song = line_up(admin, ["Minuit"])[0]
    open_week(admin)
    give_answers(panel_of(1), 1, song, "D")
    expect admin.send(Server.planning.overview()).open_week?.turnout == 1
    expect admin.send(Server.results.report(1)) fails e and e.message.contains("when it closes")
    expect admin.send(Server.songs.library())[0].tally == Tally {}
    expect admin.send(Server.song_history.get(song)).weeks.is_empty()
  })
}

test "the turnout follows the panel, which doesn't include programmers or those who have left" {
  play(() => {
    (admin, panel, _, (_, leaver)) =
      (signed_in("admin"), panel_of(3), invited("pia", :programmer), invited("left"))
    _ = admin.send(Server.people.set_disabled(leaver, true))
    admin.send(Server.people.invite("Late", "late@example.com", :listener))
    ids = line_up(admin, ["Minuit", "Aube"])
    open_week(admin)
    tab = admin.open_tab("/planning")
    give_answers(panel, 1, ids[0], "L--")
    give_answers(panel, 1, ids[1], "L?-")
    wait(3s)
    expect tab.is_visible("2 listeners have answered, of 3 on the panel")
  })
}

test "the turnout leaves out the panel's size once more have answered than are on it" {
  play(() => {
    (admin, (ann, ann_id), (bo, _)) = (signed_in("admin"), invited("ann"), invited("bo"))
    song = line_up(admin, ["Minuit"])[0]
    open_week(admin)
    give_answers([ann, bo], 1, song, "LD")
    tab = admin.open_tab("/planning")
    expect tab.texts(css(".studio strong")) == ["2 listeners have answered, of 2 on the panel"]

    _ = admin.send(Server.people.set_disabled(ann_id, true))
    wait(3s)
    expect tab.texts(css(".studio strong")) == ["2 listeners have answered"]
    tab.click("Français")
    expect tab.texts(css(".studio strong")) == ["2 auditeurs ont répondu"]

    admin.send(Server.weeks.close_now(1))
    expect admin.send(Server.results.report(1))?.songs[0].tally == Tally { like: 1, dislike: 1 }
  })
}

test "however the panel shrinks, the turnout is never a part of something smaller" {
  play(() => {
    (admin, members) = (signed_in("admin"), [invited("ann"), invited("bo")])
    song = line_up(admin, ["Minuit"])[0]
    open_week(admin)

    // What the screen says with one listener left, and then with none.
    (letters, sentences) = each(
      (
        "--",
        [
          "0 listeners have answered, of 1 on the panel",
          "0 listeners have answered, of 0 on the panel",
        ],
      ),
      ("L-", ["1 listener has answered, of 1 on the panel", "1 listener has answered"]),
      ("LL", ["2 listeners have answered", "2 listeners have answered"]),
    )

    give_answers(members.map(member => member.0), 1, song, letters)
    (tab, is_promoted) = (admin.open_tab("/planning"), each(false, true))
    for i, (_, id) in members {
      if is_promoted {
        _ = admin.send(Server.people.set_role(id, :programmer))
      } else {
        _ = admin.send(Server.people.set_disabled(id, true))
      }

      wait(3s)
      expect tab.texts(css(".studio strong")) == [sentences[i]]
    }
  })
}

test "the line-up shows each song's latest advice" {
  play(() => {
    (admin, panel) = (signed_in("admin"), panel_of(2))
    ids = line_up(admin, ["Minuit", "Aube", "Midi"])
    run_week(admin, panel, ids, ["LL", "DD"])
    run_week(admin, panel, ids, ["LT"])
    tab = admin.open_tab("/planning")
    expect tab.texts(css(".lineup .chip"))
      == ["Fading", "Few answers", "Rest it", "Few answers", "Drop it"]
    expect tab.is_visible("No answers yet")
  })
}

test "the line-up warns that one listener's dislike is thin advice" {
  play(() => {
    admin = signed_in("admin")
    run_week(admin, panel_of(1), line_up(admin, ["Minuit"]), ["D"])
    expect admin.open_tab("/planning").texts(css(".lineup .chip")) == ["Few answers", "Drop it"]
  })
}

test "at any width, a song's marks in the line-up leave room for its name" {
  play(() => {
    (admin, panel) = (signed_in("admin"), panel_of(2))
    ids = line_up(admin, ["Minuit sur la plage"])
    for letters in ["LL", "T?"] { run_week(admin, panel, ids, [letters]) }
    tab = admin.open_tab("/planning?lang=fr")
    for width in [360, 560, 800, 1000, 1400] {
      tab.resize(width, 900)
      (name, marks) =
        (tab.bounding_box(css(".lineup strong")), tab.bounding_box(css(".lineup .chips")))
      expect marks.x >= name.x + name.width or marks.y >= name.y + name.height
    }
  })
}
