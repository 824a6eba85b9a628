// What becomes of open invitations when an admin is disabled or demoted.
import server/scenarios { TestClient, anonymous, checkpoint, kill, start }
import ./account { mailed_code, signed_in }
import ./main { play }
import ./people { id_of, invited }
import ./reset
import ./roles { Role }

with scenarios

// Returns the code in their link.
fn invite(sender: TestClient, name: Str, role: Role) -> Text {
  since = checkpoint()
  sender.send(Server.people.invite(name, "{name}@example.com", role))
  mailed_code(name, since)
}

// The role that a link gives them, or none if it's refused.
fn role_from(name: Str, code: Str) -> Role? {
  anonymous().send(Server.reset.set_password(code, "a-password")) catch e {
    expect e.message == "This link has been used or has expired."
    return none
  }

  signed_in(name).send(Server.account.me()).role
}

test "disabling or demoting an admin withdraws every invitation but the listeners'" {
  play(() => {
    (admin, (bo, bo_id)) = (signed_in("admin"), invited("bo", :admin))
    (cy, di, ed) =
      (invite(bo, "cy", :admin), invite(bo, "di", :listener), invite(bo, "ed", :listener))
    _ = bo.send(Server.people.set_role(id_of(bo, "ed"), :programmer))
    flo = invite(admin, "flo", :programmer)

    (removing, restoring) = if each("disabled", "demoted") == "disabled" {
      (Server.people.set_disabled(bo_id, true), Server.people.set_disabled(bo_id, false))
    } else {
      (Server.people.set_role(bo_id, :programmer), Server.people.set_role(bo_id, :admin))
    }

    _ = admin.send(removing)
    for stage in ["at once", "after a restart", "once Bo is back"] {
      if stage == "after a restart" {
        kill()
        start([])
      }

      if stage == "once Bo is back" { _ = admin.send(restoring) }
      expect (stage, role_from("cy", cy), role_from("ed", ed), role_from("flo", flo))
        == (stage, none, none, none)
    }

    expect role_from("di", di) == :listener
    expect role_from("flo", invite(admin, "flo", :programmer)) == :programmer
  })
}
