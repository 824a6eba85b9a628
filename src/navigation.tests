// Getting from one screen to another.
import test_tabs { BrowserTab, css }
import server/scenarios { anonymous }
import ./helpers {
  give_place, invited, joined, line_up, open_week, panel_of, run_totals, signed_in,
}
import ./main { play }
import ./roles { Role }
import ./weeks

with scenarios, test_tabs

const current_tab = css("header nav [aria-current=page]")

test "This week takes a listener back to the week's songs, and to their answer" {
  play(() => {
    admin = signed_in("admin")
    _ = line_up(admin, ["Minuit"])
    open_week(admin)
    (language, liking, this_week, elsewhere) = each(
      ("en", "Like it: Minuit", "This week", "My answers"),
      ("en", "Like it: Minuit", "This week", "Your account"),
      ("fr", "J’aime\u{a0}: Minuit", "Cette semaine", "Mes réponses"),
    )

    tab = joined("ann").open_tab("/?lang={language}")
    tab.resize(each(390, 1280), 800)
    tab.click(liking)
    tab.click(elsewhere)
    expect tab.texts(current_tab) == if elsewhere == "Your account" { [] } else { [elsewhere] }
    tab.click(this_week)
    expect tab.attribute(liking, "aria-pressed") == "true"
    expect tab.texts(current_tab) == [this_week]
  })
}

test "with no week open, This week shows what the first screen does" {
  play(() => {
    (admin, has_closed) = (signed_in("admin"), each(false, true))
    if has_closed {
      _ = line_up(admin, ["Minuit"])
      open_week(admin)
      admin.send(Server.weeks.close_now(1))
    }

    tab = joined("ann").open_tab("/history")
    tab.click("This week")
    expect tab.texts(css("h1"))
      == [if has_closed { "This week has closed" } else { "The first songs are on their way" }]
  })
}

// ## Every link

// The heading of the screen that a link with this name leads to. A visitor has no role.
fn promised_heading(link: Str, role: Role?) -> Text {
  match link {
    "The Panel" | "This week" | "Go to the first page" | "Back" => match role {
      none => "Loved, unknown or worn out?"
      some(:listener) => "Do you know these songs?"
      else => "This week"
    }
    "Results" => "Advice from week 3"
    "Week 1" | "Week 2" | "Week 3" => "Advice from {link.lower_ascii()}"
    "Minuit Les Ondes" | "Add an excerpt" => "Minuit"
    "Aube Les Ondes" => "Aube"
    "Get a new link" => "Forgot your password?"
    else => link
  }
}

// A screen can have two links with the same words, but not in the same one of these parts.
const parts: [Str] = [".shell > header a", "table a", "a:not(.shell > header a, table a)"]

fn links_of(tab: BrowserTab) -> List<Text> {
  parts.flat_map(part => tab.texts(css(part)).map(words => css(part, text: words)))
}

test "every tab and link that someone is shown leads to its screen, whatever their role" {
  set_time_limit(10m)
  play(() => {
    (admin, panel) = (signed_in("admin"), panel_of(10))
    ids = line_up(admin, ["Minuit", "Aube"])
    for _ in 1..=3 { run_totals(admin, panel, ids, ["0/8/1/1"]) }
    give_place(admin, ids[1], :dropped)
    open_week(admin)

    roles: [Role?] = [none, :listener, :programmer, :admin]
    role = roles[each(0..roles.size)]
    tab = (if role is some(given) { invited("ann", given).0 } else { anonymous() }).open_tab("/")

    // No link leads to the last two. Every other screen is found by following the links.
    var to_try: List<Text> = ["/", "/nowhere", "/reset"], found = Set.of(to_try)
    while to_try.pop() is some(address) {
      tab.visit(address)
      (start, heading) = (tab.address(), tab.texts(css("h1")))
      for link in links_of(tab) {
        name = tab.name_of(link)
        tab.click(link)
        if name == "Français" {
          tab.click("English")
          expect (address, tab.texts(css("h1"))) == (address, heading)
          continue
        }

        expect (address, name, tab.texts(css("h1")))
          == (address, name, [promised_heading(name, role)])
        if not found.has(tab.address()) {
          found.add(tab.address())
          to_try.push(tab.address())
        }

        if tab.address() != start { tab.back() }
      }
    }

    // A programmer's include three weeks' results and two songs' pages.
    expect found.size == match role {
      none => 4
      some(:listener) => 6
      else => 15
    }
  })
}
