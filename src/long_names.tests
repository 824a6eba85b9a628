// A title or an artist can be one word of 120 letters.
import test_tabs { BrowserTab, css }
import server/scenarios
import ../share/places { Place }
import ./helpers {
  add_song, add_to_lineup, all_places, choose_place, give_answers, give_place, joined, line_up,
  open_week, panel_of, rename_song, run_totals, run_week, set_excerpt, signed_in,
}
import ./main { play }
import ./weeks

with scenarios, test_tabs

test "a title that's one long word fits a listener's phone" {
  play(() => {
    admin = signed_in("admin")
    _ = line_up(admin, ["a".repeat(120)])
    open_week(admin)
    phone = joined("ann").open_tab("/")
    phone.resize(390, 800)
    expect not phone.overflows_horizontally(css("html"))
  })
}

// A table scrolls in a box of its own, so a name in one could be too wide without widening the
// page.
fn is_too_wide(phone: BrowserTab) -> Bool {
  phone.overflows_horizontally(css("html, dialog, [role=listbox], .song, .asked-as"))
    or phone.bounding_boxes(css(".song, .sleeve, .asked-as")).any(box => box.width > 390.0)
}

test "the longest names wrap on every screen that shows them" {
  set_time_limit(5m)
  play(() => {
    (admin, panel, artist) = (signed_in("admin"), panel_of(1), "W".repeat(120))
    [song, unlisted] =
      ["a", "b"].map(letter => add_song(admin, letter.repeat(120), artist)) else never
    set_excerpt(admin, song)
    add_to_lineup(admin, song)
    run_week(admin, panel, [song], ["L"])
    rename_song(admin, song, "c".repeat(120), artist)
    open_week(admin)
    give_answers(panel, 2, song, "T")

    var too_wide = List<Text>()
    (listener, programmer) = (panel[0].open_tab("/"), admin.open_tab("/"))
    for (phone, address) in [
      (listener, "/"), (listener, "/history"), (programmer, "/results"), (programmer, "/songs"),
      (programmer, "/songs/{song}"), (programmer, "/planning"),
    ] {
      phone.resize(390, 800)
      phone.visit(address)
      if is_too_wide(phone) { too_wide.push(address) }
    }

    programmer.click("1 song on the list")
    if is_too_wide(programmer) { too_wide.push("the open week's list") }
    programmer.type("Add from the library", "b")
    expect programmer.count(css("[role=option]")) == 1
    if is_too_wide(programmer) { too_wide.push("the suggestions") }

    programmer.visit("/songs/{unlisted}")
    programmer.click("Delete")
    if is_too_wide(programmer) { too_wide.push("deleting") }
    programmer.click("Cancel")
    programmer.click("Correct the name")
    programmer.type("Title", "d".repeat(120))
    rename_song(admin, unlisted, "e".repeat(120), artist)
    programmer.click("Save")
    expect programmer.has_text(css("dialog"), "while you were editing")
    if is_too_wide(programmer) { too_wide.push("a colleague's renaming") }

    admin.send(Server.weeks.close_now(2))
    listener.visit("/")
    if is_too_wide(listener) { too_wide.push("the closed week") }
    expect too_wide == []
  })
}

test "the playlist can be reached and used on a phone, in French, with the longest names" {
  set_time_limit(5m)
  play(() => {
    (admin, panel, artist) = (signed_in("admin"), panel_of(10), "W".repeat(120))
    titles = ["a", "b"].map(letter => letter.repeat(120))
    [proposed, resting] = titles.map(title => add_song(admin, title, artist)) else never
    add_to_lineup(admin, proposed)
    for _ in 1..=2 { run_totals(admin, panel, [proposed], ["0/5/4/1"]) }
    give_place(admin, resting, :resting, 12)

    phone = admin.open_tab("/?lang=fr")
    phone.resize(390, 800)
    for address in ["/results", "/songs", "/songs/{resting}", "/planning"] {
      phone.visit(address)
      expect (address, is_too_wide(phone)) == (address, false)
    }

    for address in ["/people", "/account"] {
      phone.visit(address)
      expect (address, phone.overflows_horizontally(css("html"))) == (address, false)
    }

    phone.click("Playlist")
    expect phone.count(css(".proposal")) == 1 and phone.is_visible("Revient en semaine 15")
    expect not is_too_wide(phone)
    controls = phone.bounding_boxes(css("nav a, main button:not(th *)"))
    expect controls.all(box => box.x >= 0.0 and box.x + box.width <= 390.0)

    phone.click("Décider pour {titles[1]}")
    expect not is_too_wide(phone)
    choose_place(phone, :light)
    phone.click("Enregistrer la décision")
    phone.click("Accepter la proposition pour {titles[0]}")
    expect all_places(admin) == [:resting, :light] and not is_too_wide(phone)
  })
}

test "a decision can be undone on a phone, in French, on the page of the longest name" {
  play(() => {
    admin = signed_in("admin")
    song = add_song(admin, "a".repeat(120), "W".repeat(120))
    for place in [Place.heavy, :resting] { give_place(admin, song, place, 12) }
    phone = admin.open_tab("/songs/{song}?lang=fr")
    phone.resize(390, 800)
    expect phone.texts(css(".song-place header button")) == ["Décider", "Révoquer la décision"]
    controls = phone.bounding_boxes(css(".song-place header button"))
    expect controls.all(box => box.x >= 0.0 and box.x + box.width <= 390.0)
    expect not is_too_wide(phone)

    phone.click("Révoquer la décision")
    expect all_places(admin) == [:heavy] and phone.is_visible("Révoquée")
    expect not is_too_wide(phone)
  })
}

test "at any width, the five tabs and the playlist's buttons show in full" {
  play(() => {
    admin = signed_in("admin")
    give_place(admin, add_song(admin, "Minuit"), :resting)
    tab = admin.open_tab("/playlist?lang=fr")
    for width in [390, 768, 769, 800, 880, 1280] {
      tab.resize(width, 800)
      (last, account) =
        (tab.bounding_box(css("nav a:last-child")), tab.bounding_box(css(".shell > header .row")))
      expect last.x + last.width <= account.x or last.y >= account.y + account.height
      expect (width, tab.overflows_horizontally(css("html, .placed td"))) == (width, false)
    }
  })
}
