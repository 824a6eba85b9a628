import calls
import json
import test_tabs
import server/scenarios { anonymous, checkpoint, wait }
import ./account
import ./helpers { id_of, invite, invited, joined, mailed_code, signed_in }
import ./main { play }
import ./people
import ./reset
import ./roles { Role }

test "an admin invites someone as a programmer, demotes them, and disables them"
    with scenarios, test_tabs {
  play(() => {
    (office, since) = (signed_in("admin").open_tab("/"), checkpoint())
    office.click("Panel")
    office.click("Invite someone")
    office.type("Their name", "ann")
    office.type("Their email", "ann@example.com")
    office.type("Their role", "programmer")
    office.click("Invite")
    anonymous().send(Server.reset.set_password(mailed_code("ann", since), "a-password"))

    ann = signed_in("ann")
    expect ann.send(Server.people.list()).size == 2
    wait(3s)
    office.click("Manage ann@example.com")
    office.click(test_tabs.role(:menuitemradio, "Listener"))
    expect ann.send(Server.people.list()) fails e and e.kind is :forbidden
    office.click("Manage ann@example.com")
    office.click("Disable the account")
    expect ann.send(Server.people.list()) fails e and e.kind is :signed_out
  })
}

test "the Panel screen counts the listeners who can sign in, as an admin changes them"
    with scenarios, test_tabs {
  play(() => {
    (admin, _) = (signed_in("admin"), joined("ann"))
    _ = invite(admin, "di", :listener)
    office = admin.open_tab("/people")
    office.click("Manage ann@example.com")
    office.click("Disable the account")
    expect office.has_text(test_tabs.css("hgroup"), "0 listeners are on the panel.")

    office.click("Manage ann@example.com")
    office.click("Enable the account")
    office.click("Manage di@example.com")
    office.click("Withdraw the invitation")
    expect office.has_text(test_tabs.css("hgroup"), "1 listener is on the panel.")
    expect not office.is_visible("di@example.com") and office.is_visible("ann@example.com")
    expect signed_in("ann").send(Server.account.me()).name == "ann"
  })
}

test "a programmer can't give a role, or change their equals or an admin" with scenarios {
  play(() => {
    ((ann, _), _) = (invited("ann", :programmer), invited("bo", :programmer))
    inviting = Server.people.invite("cy", "cy@example.com", :programmer)
    expect ann.send(inviting) fails e and e.kind is :forbidden
    for person in ann.send(Server.people.list()) {
      expect ann.send(Server.people.set_disabled(person.id, true)) fails e and e.kind is :forbidden
    }
  })
}

test "an admin can disable another, even the first, but not themselves" with scenarios {
  play(() => {
    ((ann, ann_id), first) = (invited("ann", :admin), signed_in("admin"))
    _ = ann.send(Server.people.set_disabled(id_of(ann, "admin"), true))
    expect first.send(Server.people.list()) fails e and e.kind is :signed_out
    expect ann.send(Server.people.set_disabled(ann_id, true)) fails e and e.kind is :forbidden
  })
}

test "a withdrawn invitation can't be used, and one that was accepted can't be withdrawn"
    with scenarios {
  play(() => {
    ((pia, _), (_, bo_id)) = (invited("pia", :programmer), invited("bo"))
    accepting = Server.reset.set_password(invite(pia, "ann", :listener), "a-password")
    pia.send(Server.people.withdraw(id_of(pia, "ann")))
    expect anonymous().send(accepting) fails e and e.kind is :invalid
    expect pia.send(Server.people.withdraw(bo_id)) fails e and e.code == "in_use"
    expect pia.send(Server.people.list()).map(person => person.name).sorted()
      == ["Admin", "bo", "pia"]
  })
}

// ## Refusals in French

test "a French listener who follows a programmer's link is refused in French"
    with scenarios, test_tabs {
  play(() => {
    tab = invited("ann").0.open_tab("/results?lang=fr")
    expect tab.texts(test_tabs.css("h1")) == ["Vous n’avez pas le droit de faire cela."]
  })
}

const french_catalog: Str = embed "../site/catalogs/fr.json"

// Returns the call's refusal, if the French catalog doesn't have it.
fn untranslated(call: fn() fails calls.CallError) -> Text? {
  french = json.decode<Map<Text, Text>>(french_catalog)
  call() catch refusal {
    if not french.has("text: {refusal.message}") { return copy refusal.message }
  }

  none
}

// `stet build` lists this app's own refusals, but not all of those that the library makes for it.
test "whoever is refused a change to any kind of account is told why in French" with scenarios {
  set_time_limit(5m)
  play(() => {
    admin = signed_in("admin")
    ((ann, _), (pia, _), (_, left_id)) =
      (invited("ann"), invited("pia", :programmer), invited("left"))
    _ = admin.send(Server.people.set_disabled(left_id, true))
    for role in Role.all {
      admin.send(Server.people.invite("New", "new-{role.name}@example.com", role))
    }

    accounts =
      admin.send(Server.people.list()).map(it => (copy it.id, copy it.email)) + [("gone", "gone")]
    (caller, (id, email)) = (each(ann, pia, admin), accounts[each(0..accounts.size)])
    missing = [
      untranslated(() => _ = caller.send(Server.people.list())),
      untranslated(() => caller.send(Server.account.sign_in(email, "a-wrong-one"))),
      untranslated(() => caller.send(Server.people.invite("Again", email, :listener))),
      untranslated(() => _ = caller.send(Server.people.set_role(id, :programmer))),
      untranslated(() => _ = caller.send(Server.people.set_disabled(id, true))),
      untranslated(() => anonymous().send(Server.account.sign_in(email, "a-password"))),
      untranslated(() => _ = caller.send(Server.people.set_disabled(id, false))),
      untranslated(() => caller.send(Server.people.withdraw(id))),
    ]
    expect missing.filter_map(message => message) == []
  })
}
