// A title or an artist can be one word of 120 letters.
import test_tabs { BrowserTab, css }
import server/scenarios
import ./account { joined, signed_in }
import ./excerpts { add_excerpt }
import ./lineup
import ./main { play }
import ./results { give_answers, panel_of, run_week }
import ./songs { add_song, rename_song }
import ./weeks { line_up, open_week }

with scenarios, test_tabs

test "a title that's one long word fits a listener's phone" {
  play(() => {
    admin = signed_in("admin")
    _ = line_up(admin, ["a".repeat(120)])
    open_week(admin)
    phone = joined("ann").open_tab("/")
    phone.resize(390, 800)
    expect not phone.overflows_horizontally(css("html"))
  })
}

// A table scrolls in a box of its own, so a name in one could be too wide without widening the
// page.
fn is_too_wide(phone: BrowserTab) -> Bool {
  phone.overflows_horizontally(css("html, dialog, [role=listbox], .song, .asked-as"))
    or phone.bounding_boxes(css(".song, .sleeve, .asked-as")).any(box => box.width > 390.0)
}

test "the longest names wrap on every screen that shows them" {
  set_time_limit(5m)
  play(() => {
    (admin, panel, artist) = (signed_in("admin"), panel_of(1), "W".repeat(120))
    [song, unlisted] =
      ["a", "b"].map(letter => add_song(admin, letter.repeat(120), artist)) else never
    add_excerpt(admin, song)
    admin.send(Server.lineup.set_listed(song, true))
    run_week(admin, panel, [song], ["L"])
    rename_song(admin, song, "c".repeat(120), artist)
    open_week(admin)
    give_answers(panel, 2, song, "T")

    var too_wide = List<Text>()
    (listener, programmer) = (panel[0].open_tab("/"), admin.open_tab("/"))
    for (phone, address) in [
      (listener, "/"), (listener, "/history"), (programmer, "/results"), (programmer, "/songs"),
      (programmer, "/songs/{song}"), (programmer, "/planning"),
    ] {
      phone.resize(390, 800)
      phone.visit(address)
      if is_too_wide(phone) { too_wide.push(address) }
    }

    programmer.click("1 song on the list")
    if is_too_wide(programmer) { too_wide.push("the open week's list") }
    programmer.type("Add from the library", "b")
    expect programmer.count(css("[role=option]")) == 1
    if is_too_wide(programmer) { too_wide.push("the suggestions") }

    programmer.visit("/songs/{unlisted}")
    programmer.click("Delete")
    if is_too_wide(programmer) { too_wide.push("deleting") }
    programmer.click("Cancel")
    programmer.click("Correct the name")
    programmer.type("Title", "d".repeat(120))
    rename_song(admin, unlisted, "e".repeat(120), artist)
    programmer.click("Save")
    expect programmer.has_text(css("dialog"), "while you were editing")
    if is_too_wide(programmer) { too_wide.push("a colleague's renaming") }

    admin.send(Server.weeks.close_now(2))
    listener.visit("/")
    if is_too_wide(listener) { too_wide.push("the closed week") }
    expect too_wide == []
  })
}
