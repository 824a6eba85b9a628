import random
import tasks
import test_tabs { css }
import server/scenarios { TestClient, anonymous, kill, start, wait }
import ./account
import ./helpers { id_of, invite, invited, signed_in }
import ./main { play }
import ./people
import ./reset

with scenarios

// The role that a link gives them, or none if it's refused.
fn role_from(name: Str, code: Str) -> Role? {
  anonymous().send(Server.reset.set_password(code, "a-password")) catch e {
    expect e.message == "This link has been used or has expired."
    return none
  }

  signed_in(name).send(Server.account.me()).role
}

test "disabling or demoting an admin withdraws every invitation but the listeners'" {
  play(() => {
    (admin, (bo, bo_id)) = (signed_in("admin"), invited("bo", :admin))
    (cy, di, ed) =
      (invite(bo, "cy", :admin), invite(bo, "di", :listener), invite(bo, "ed", :listener))
    _ = bo.send(Server.people.set_role(id_of(bo, "ed"), :programmer))
    flo = invite(admin, "flo", :programmer)

    (removing, restoring) = if each("disabled", "demoted") == "disabled" {
      (Server.people.set_disabled(bo_id, true), Server.people.set_disabled(bo_id, false))
    } else {
      (Server.people.set_role(bo_id, :programmer), Server.people.set_role(bo_id, :admin))
    }

    expect admin.send(removing) == ["cy@example.com", "ed@example.com", "flo@example.com"]
    for stage in ["at once", "after a restart", "once Bo is back"] {
      if stage == "after a restart" {
        kill()
        start([])
      }

      if stage == "once Bo is back" { expect admin.send(restoring) == [] }
      expect (stage, role_from("cy", cy), role_from("ed", ed), role_from("flo", flo))
        == (stage, none, none, none)
    }

    expect role_from("di", di) == :listener
    expect role_from("flo", invite(admin, "flo", :programmer)) == :programmer
  })
}

test "a listener's invitation that outlasted an admin only gets a higher role by being sent again" {
  play(() => {
    (admin, (bo, bo_id)) = (signed_in("admin"), invited("bo", :admin))
    old_link = invite(bo, "di", :listener)
    expect admin.send(Server.people.set_disabled(bo_id, true)) == []
    kill()
    start([])
    expect admin.send(
      Server.people.set_role(id_of(admin, "di"), each(Role.programmer, Role.admin))
    ) fails e and e.message.ends_with("To give that role, invite them again.")

    new_link = invite(admin, "di", :programmer)
    expect role_from("di", old_link) is none and role_from("di", new_link) == :programmer
  })
}

test "an invitation that races with its sender's disabling is withdrawn, or was accepted first" {
  set_time_limit(5m)
  play(() => {
    (admin, (bo, bo_id)) = (signed_in("admin"), invited("bo", :admin))
    code = invite(bo, "cy", :admin)
    simulate(only: [], () => {
      replies = tasks.map_index(3, i => match i {
        0 => admin.post_call(Server.people.set_disabled(bo_id, true))
        1 => bo.post_call(Server.people.invite("ed", "ed@example.com", :admin))
        else => anonymous().post_call(Server.reset.set_password(code, "a-password"))
      })

      has_accepted = replies[2].status() == 200
      expect replies[0].status() == 200
      expect replies[0].contains("ed@example.com") == (replies[1].status() == 200)
      expect replies[0].contains("cy@example.com") != has_accepted
      expect admin.send(Server.people.list()).map(it => (it.name, it.is_invited))[2..]
        == if has_accepted { [("cy", false)] } else { [] }
    })
  })
}

test "the page says which invitations were withdrawn, even if the reply is lost" with test_tabs {
  set_time_limit(5m)
  play(() => {
    (admin, _, _) = (signed_in("admin"), invited("bo", :admin), invited("al", :admin))
    for (name, role) in [("cy", Role.admin), ("di", :listener), ("ed", :programmer)] {
      _ = invite(admin, name, role)
    }

    tab = admin.open_tab("/people")
    tab.set_network(:lost_reply(1))
    tab.click("Manage bo@example.com")
    tab.click(each("Disable the account", test_tabs.role(:menuitemradio, "Programmer")))
    wait(20s)
    expect tab.is_visible(
      "2 open invitations to be a programmer or an admin were withdrawn. You can send them again: cy@example.com, ed@example.com"
    )
    expect tab.texts(css("td")).filter(cell => cell.has('@'))
      == ["admin", "al", "bo", "di"].map(name => "{name}@example.com")

    // With none to withdraw, it says nothing.
    tab.reload()
    tab.click("Manage al@example.com")
    tab.click("Disable the account")
    expect not tab.has_text(css("body"), "withdrawn")
  })
}

test "a notice of many long addresses fits a phone" with test_tabs {
  set_time_limit(5m)
  play(() => {
    (admin, _) = (signed_in("admin"), invited("bo", :admin))
    for i in 0..20 { _ = invite(admin, "{"w".repeat(60)}{i}", :programmer) }
    phone = admin.open_tab("/people")
    phone.resize(390, 800)
    phone.click("Manage bo@example.com")
    phone.click("Disable the account")
    expect phone.has_text(css(".toast"), "20 open invitations")
    expect not phone.overflows_horizontally(css(".toast, .toast > span"))
    expect phone.bounding_box(css(".toast")).height < 500.0
    expect phone.is_focused("Manage bo@example.com")
  })
}

// ## Against a plain model, which is written from NOTES.md

type Stage = absent | open | joined

// `is_old` means that their invitation was open when an admin was disabled or demoted.
data ModelPerson {
  name: Text,
  id: Text = "",
  stage: Stage = :absent,
  role: Role = :listener,
  is_disabled: Bool = false,
  code: Text? = none,
  is_link_good: Bool = false,
  is_old: Bool = false,
}

fn ModelPerson.is_joined_admin(self) -> Bool { @stage is :joined and @role is :admin }

fn lose_an_admin(edit model: List<ModelPerson>) {
  for edit person in model {
    if person.stage is not :open { continue }
    person.is_old = true
    if person.role is not :listener { (person.stage, person.is_disabled) = (:absent, false) }
  }
}

fn take_step(admin: TestClient, edit model: List<ModelPerson>, edit rng: random.Rng) {
  (who, role, step) = (rng.below(model.size), Role.all[rng.below(3)], rng.below(8))
  person = copy model[who]
  if person.stage is :absent or (step == 0 and person.stage is :open and not person.is_disabled) {
    sender = if model[0].is_joined_admin() and not model[0].is_disabled { "bo" } else { "admin" }
    code = invite(signed_in(sender), person.name, role)
    id = id_of(admin, person.name)
    model[who] = ModelPerson { name: person.name, id, stage: :open, role, code, is_link_good: true }
  } else if step <= 3 {
    is_allowed = not (person.stage is :open and person.is_old and role is not :listener)
    expect admin.post_call(Server.people.set_role(person.id, role)).status()
      == if is_allowed { 200 } else { 400 }
    if is_allowed { model[who].role = role }
    if person.is_joined_admin() and role is not :admin { lose_an_admin(edit model) }
  } else if step <= 6 {
    _ = admin.send(Server.people.set_disabled(person.id, not person.is_disabled))
    (model[who].is_disabled, model[who].is_link_good) = (not person.is_disabled, false)
    if person.is_joined_admin() and not person.is_disabled { lose_an_admin(edit model) }
  } else {
    open_link(edit model[who])
  }
}

fn open_link(edit person: ModelPerson) {
  given = role_from(person.name, person.code.take() else return)
  if person.is_old { expect given is none | some(:listener) }
  expect given == if person.stage is :open and person.is_link_good { person.role } else { none }
  if given is not none { person.stage = :joined }
}

test "no invitation that was open when an admin was lost makes a programmer or an admin" {
  set_time_limit(5m)
  play(() => {
    admin = signed_in("admin")
    var rng = random.new(each(1..=16))
    var model = ["bo", "cy", "di", "ed", "flo"].map(name => ModelPerson { name })
    for edit person in model[..2] {
      person = ModelPerson {
        ..person,
        id: invited(person.name, :admin).1,
        stage: :joined,
        role: :admin,
      }
    }

    for _ in 0..each(10, 40) {
      take_step(admin, edit model, edit rng)
      listed = admin.send(Server.people.list())[1..].sorted_by(it => it.name[..])
      expect listed.map(it => (it.name, it.role, it.is_invited, it.is_disabled))
        == model
          .filter(it => it.stage is not :absent)
          .map(it => (it.name, it.role, it.stage is :open, it.is_disabled))
    }

    for edit person in model { open_link(edit person) }
  })
}
