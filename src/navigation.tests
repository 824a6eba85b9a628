// Getting from one screen to another.
import test_tabs { css }
import server/scenarios
import ./account { joined, signed_in }
import ./main { play }
import ./weeks { line_up, open_week }

with scenarios, test_tabs

const current_tab = css("header nav [aria-current=page]")

test "This week takes a listener back to the week's songs, and to their answer" {
  play(() => {
    admin = signed_in("admin")
    _ = line_up(admin, ["Minuit"])
    open_week(admin)
    (language, liking, this_week, elsewhere) = each(
      ("en", "Like it: Minuit", "This week", "My answers"),
      ("en", "Like it: Minuit", "This week", "Your account"),
      ("fr", "J’aime : Minuit", "Cette semaine", "Mes réponses"),
    )

    tab = joined("ann").open_tab("/?lang={language}")
    tab.resize(each(390, 1280), 800)
    tab.click(liking)
    tab.click(elsewhere)
    expect tab.texts(current_tab) == if elsewhere == "Your account" { [] } else { [elsewhere] }
    tab.click(this_week)
    expect tab.attribute(liking, "aria-pressed") == "true"
    expect tab.texts(current_tab) == [this_week]
  })
}

test "with no week open, This week shows what the first screen does" {
  play(() => {
    (admin, has_closed) = (signed_in("admin"), each(false, true))
    if has_closed {
      _ = line_up(admin, ["Minuit"])
      open_week(admin)
      admin.send(Server.weeks.close_now(1))
    }

    tab = joined("ann").open_tab("/history")
    tab.click("This week")
    expect tab.texts(css("h1"))
      == [if has_closed { "This week has closed" } else { "The first songs are on their way" }]
  })
}
