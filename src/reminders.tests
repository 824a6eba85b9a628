import test_tabs
import server/scenarios { checkpoint, last_as_reply, wait }
import ./account { joined, signed_in }
import ./main { play }
import ./people { invited }
import ./weeks { line_up, open_week }

with scenarios

test "a listener turns reminders on and off, and gets one for each week in between" with test_tabs {
  play(() => {
    (admin, tab) = (signed_in("admin"), joined("ann").open_tab("/"))
    _ = line_up(admin, ["Minuit"])
    tab.click("Email me when a new week opens")
    since = checkpoint()
    open_week(admin)
    wait(1m)
    expect since.outgoing_calls("MAIL ann@example.com").size == 1
    mailed = last_as_reply(since.outgoing_calls("MAIL ann@example.com"))
    expect mailed.contains("Have your say: https://app.example/")
    expect mailed.contains("To stop these reminders: https://app.example/account")

    tab.visit("/account")
    tab.click("Email me when a new week opens")
    admin.send(Server.weeks.close_now(1))
    open_week(admin)
    wait(1m)
    expect since.outgoing_calls("MAIL ann@example.com").size == 1
  })
}

test "no reminder goes to someone who didn't ask, has left, or has become a programmer" {
  play(() => {
    (admin, _, (bo, bo_id), (cy, cy_id)) =
      (signed_in("admin"), joined("ann"), invited("bo"), invited("cy"))
    for listener in [bo, cy] { listener.send(Server.reminders.set_wanted(true)) }
    admin.send(Server.people.set_disabled(bo_id, true))
    admin.send(Server.people.set_role(cy_id, :programmer))
    _ = line_up(admin, ["Minuit"])
    since = checkpoint()
    open_week(admin)
    wait(1m)
    expect since.outgoing_calls("MAIL").is_empty()
  })
}
