// What becomes of an admin's invitations once that admin is disabled or demoted.
import test_tabs { css }
import server/scenarios { anonymous, checkpoint, kill, start, TestClient }
import ./account { mailed_code, signed_in }
import ./crew { CrewId }
import ./main { play }
import ./people { id_of, invited }
import ./reset
import ./roles { Role }
import ./sample { crew_named }
import ./take_backs
import ./wristbands { sample_with_wristbands }

// Returns the code in their link.
fn invite(admin: TestClient, name: Str, role: Role, crew_id: CrewId? = none) -> Text {
  since = checkpoint()
  admin.send(Server.people.invite(name, "{name}@example.com", role, crew_id))
  mailed_code(name, since)
}

// Returns whether the link worked.
fn accept(code: Text) -> Bool {
  anonymous().send(Server.reset.set_password(code, "a-password")) catch e {
    expect e.code == "bad-link"
    return false
  }

  true
}

fn roles_listed(organizer: TestClient) -> List<(Text, Role)> {
  organizer.send(Server.people.list()).map(it => (it.name, it.role)).sorted_by(it => it.0)
}

test "disabling an admin withdraws their invitations as organizer or admin, for good"
    with scenarios, test_tabs {
  play(() => {
    (admin, (eve, _)) = (signed_in("admin"), invited("eve", :admin))
    (ann, bo) = (invite(eve, "ann", :admin), invite(eve, "bo", :organizer))
    cy = invite(eve, "cy", :crew)
    expect accept(invite(eve, "di", :organizer))
    flo = invite(admin, "flo", :organizer)
    kill()
    start([])

    office = admin.open_tab("/people")
    for move in ["Disable", "Enable"] {
      office.click("Change eve@example.com")
      office.click(move)
      expect office.texts(css("tbody td:nth-child(1)")) == ["Admin", "cy", "di", "eve", "flo"]
      expect not accept(ann) and not accept(bo)
    }

    expect accept(cy) and accept(flo)
    expect roles_listed(signed_in("di")) == [
      ("Admin", :admin), ("cy", :crew), ("di", :organizer), ("eve", :admin), ("flo", :organizer),
    ]
  })
}

test "demoting an admin withdraws the invitations whose role they were the last to give"
    with scenarios {
  play(() => {
    (admin, (eve, eve_id)) = (signed_in("admin"), invited("eve", :admin))
    pat = invite(eve, "pat", :crew)
    eve.send(Server.people.set_role(id_of(eve, "pat"), :organizer))
    _ = invite(eve, "bo", :organizer)
    bo = invite(admin, "bo", :organizer)

    admin.send(Server.people.set_role(eve_id, :organizer))
    expect not accept(pat) and accept(bo)
    expect roles_listed(admin) == [("Admin", :admin), ("bo", :organizer), ("eve", :organizer)]
  })
}

test "such an invitation is withdrawn as if by hand, which lists its wristband" with scenarios {
  play(() => {
    (admin, (eve, eve_id)) = (sample_with_wristbands(), invited("eve", :admin))
    _ = invite(eve, "bo", :organizer, crew_named(eve, "Medics").id)
    admin.send(Server.people.set_disabled(eve_id, true))
    expect admin.send(Server.take_backs.list()).map(it => (it.wearer, it.crew, it.reason))
      == [("bo", "Medics", :left_crew)]
    expect accept(invite(admin, "bo", :crew))
  })
}
