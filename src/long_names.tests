// A title or an artist can be one word of 120 letters.
import test_tabs { css }
import server/scenarios
import ./account { joined, signed_in }
import ./main { play }
import ./weeks { line_up, open_week }

with scenarios, test_tabs

test "a title that's one long word fits a listener's phone" {
  play(() => {
    admin = signed_in("admin")
    _ = line_up(admin, ["a".repeat(120)])
    open_week(admin)
    phone = joined("ann").open_tab("/")
    phone.resize(390, 800)
    expect not phone.overflows_horizontally(css("html"))
  })
}
