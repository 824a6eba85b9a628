import test_tabs
import server/scenarios { TestClient, checkpoint, kill, last_as_reply, set_peer, start, wait }
import ./helpers { invited, joined, line_up, march, open_week, signed_in }
import ./main { play }
import ./people
import ./weeks

with scenarios

test "a listener turns reminders on and off, and gets one for each week in between" with test_tabs {
  play(() => {
    (admin, tab) = (signed_in("admin"), joined("ann").open_tab("/"))
    _ = line_up(admin, ["Minuit"])
    tab.click("Email me when a new week opens")
    since = checkpoint()
    open_week(admin)
    wait(1m)
    expect since.outgoing_calls("MAIL ann@example.com").size == 1
    mailed = last_as_reply(since.outgoing_calls("MAIL ann@example.com"))
    expect mailed.contains("Have your say: https://app.example/")
    expect mailed.contains("To stop these reminders: https://app.example/account")

    tab.visit("/account")
    tab.click("Email me when a new week opens")
    admin.send(Server.weeks.close_now(1))
    open_week(admin)
    wait(1m)
    expect since.outgoing_calls("MAIL ann@example.com").size == 1
  })
}

test "no reminder goes to someone who didn't ask, has left, or has become a programmer" {
  play(() => {
    (admin, _, (bo, bo_id), (cy, cy_id)) =
      (signed_in("admin"), joined("ann"), invited("bo"), invited("cy"))
    for listener in [bo, cy] { listener.send(Server.reminders.set_wanted(true)) }
    _ = admin.send(Server.people.set_disabled(bo_id, true))
    _ = admin.send(Server.people.set_role(cy_id, :programmer))
    _ = line_up(admin, ["Minuit"])
    since = checkpoint()
    open_week(admin)
    wait(1m)
    expect since.outgoing_calls("MAIL").is_empty()
  })
}

// ## When mail is held up

// The queue tries a mail again within ten minutes.
const time_to_retry = 12m

// Lines up a song, has a listener ask for reminders, and returns the programmer.
fn station_with_subscriber() -> TestClient {
  admin = signed_in("admin")
  _ = line_up(admin, ["Minuit"])
  joined("ann").send(Server.reminders.set_wanted(true))
  admin
}

test "reminders that were held up don't all arrive in a later week" {
  play(() => {
    admin = station_with_subscriber()
    set_peer("smtp", :down)
    for week in 1..=3 {
      open_week(admin)
      admin.send(Server.weeks.close_now(week))
    }

    open_week(admin)
    since = checkpoint()
    set_peer("smtp", :ok)
    wait(time_to_retry)
    expect since.outgoing_calls("MAIL").size == 1
  })
}

test "no reminder goes out for a week whose deadline passed while the server was down" {
  play(() => {
    admin = station_with_subscriber()
    set_peer("smtp", :down)
    open_week(admin, march(1))
    since = checkpoint()
    be_off_for(15h)
    expect since.outgoing_calls("MAIL").is_empty()
  })
}

// A mailbox shows only one of the mails that have the same Message-ID.
test "a reminder that's sent again after a crash is the same mail" {
  set_time_limit(5m)
  play(() => {
    (admin, since) = (station_with_subscriber(), checkpoint())
    set_peer("smtp", :slow(2s))
    open_week(admin)
    simulate(only: [:crash], () => wait(1m))
    wait(time_to_retry)
    expect Set.of(since.outgoing_calls("MAIL").map(sent => sent.header("message-id"))).size == 1
  })
}

// How the relay does during a week, and how that week ends.
data WeekStory { relay: Relay, ending: Ending }

type Relay = works | recovers | stays_down
type Ending = closed_early | expired_while_off

fn any_week() -> WeekStory {
  WeekStory {
    relay: each(Relay.works, :recovers, :stays_down),
    ending: each(Ending.closed_early, :expired_while_off),
  }
}

test "whatever holds mail up, a listener gets one reminder for an open week, and no other" {
  set_time_limit(5m)
  play(() => {
    (admin, season) = (station_with_subscriber(), [any_week(), any_week()])
    for index, week in season {
      opened = checkpoint()
      set_peer("smtp", if week.relay is :works { :ok } else { :down })
      open_week(admin, march(1 + season[..index].count(it => it.ending is :expired_while_off)))
      wait(1m)
      if week.relay is :recovers { set_peer("smtp", :ok) }
      wait(time_to_retry)
      expect opened.outgoing_calls("MAIL").size == if week.relay is :stays_down { 0 } else { 1 }

      ended = checkpoint()
      if week.ending is :closed_early {
        admin.send(Server.weeks.close_now(index + 1))
      } else {
        be_off_for(24h)
      }

      expect ended.outgoing_calls("MAIL").is_empty()
    }
  })
}

// The relay is working when the server comes back.
fn be_off_for(time: Duration) {
  kill()
  wait(time)
  set_peer("smtp", :ok)
  start([])
  wait(time_to_retry)
}
