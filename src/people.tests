import test_tabs { css }
import server/scenarios { anonymous, checkpoint }
import ./account { mailed_code, signed_in }
import ./main { play }
import ./people
import ./reset
import ./roles { Role }
import ./scenes { crew_named, id_of, invited, sample_festival }
import ./wristbands

test "an admin invites an organizer, demotes them, and disables them" with scenarios, test_tabs {
  play(() => {
    (office, since) = (signed_in("admin").open_tab("/account"), checkpoint())
    office.click("People")
    office.click("Invite someone")
    office.type("Their name", "ann")
    office.type("Their email", "ann@example.com")
    office.type("Their role", "Organizer")
    office.click("Invite")
    anonymous().send(Server.reset.set_password(mailed_code("ann", since), "a-password"))

    ann = signed_in("ann")
    expect ann.send(Server.people.list()).size == 2
    office.click("Change ann@example.com")
    office.click("Make crew member")
    expect ann.send(Server.people.list()) fails e and e.kind is :forbidden
    office.click("Change ann@example.com")
    office.click("Disable")
    expect ann.send(Server.people.list()) fails e and e.kind is :signed_out
  })
}

test "an organizer can't give a role, or change their equals or an admin" with scenarios {
  play(() => {
    ((ann, _), _) = (invited("ann", :organizer), invited("bo", :organizer))
    inviting = Server.people.invite("cy", "cy@example.com", :organizer)
    expect ann.send(inviting) fails e and e.kind is :forbidden
    for person in ann.send(Server.people.list()) {
      expect ann.send(Server.people.set_disabled(person.id, true)) fails e and e.kind is :forbidden
    }
  })
}

test "an admin can disable another, even the first, but not themselves" with scenarios {
  play(() => {
    ((ann, ann_id), first) = (invited("ann", :admin), signed_in("admin"))
    ann.send(Server.people.set_disabled(id_of(ann, "admin"), true))
    expect first.send(Server.people.list()) fails e and e.kind is :signed_out
    expect ann.send(Server.people.set_disabled(ann_id, true)) fails e and e.kind is :forbidden
  })
}

test "someone who is invited into a crew has its wristband at once" with scenarios, test_tabs {
  play(() => {
    (office, since) = (sample_festival().open_tab("/people"), checkpoint())
    for name in ["mo", "max"] {
      office.click("Invite someone")
      office.type("Their name", name)
      office.type("Their email", "{name}@example.com")
      office.type("Their crew", "Medics")
      office.click("Invite")
    }

    office.click("Change max@example.com")
    office.click("Withdraw invitation")
    expect office.texts(css("tbody td:nth-child(3)")) == ["No crew", "Medics"]

    anonymous().send(Server.reset.set_password(mailed_code("mo", since), "a-password"))
    expect signed_in("mo").send(Server.wristbands.mine())?.crew.details.name == "Medics"
  })
}

test "someone who is invited again, into no crew, doesn't get the first crew's wristband"
    with scenarios {
  play(() => {
    admin = sample_festival()
    runners = crew_named(admin, "Cash Runners")
    first = checkpoint()
    admin.send(Server.people.invite("mo", "mo@example.com", :crew, runners.id))
    _ = mailed_code("mo", first)

    second = checkpoint()
    admin.send(Server.people.invite("mo", "mo@example.com", :crew, none))
    anonymous().send(Server.reset.set_password(mailed_code("mo", second), "a-password"))
    expect signed_in("mo").send(Server.wristbands.mine()) is none
  })
}

test "whatever an earlier invitation said, a person is saved as the last one has them"
    with scenarios {
  play(() => {
    admin = sample_festival()
    crews: List<CrewId?> = [
      none,
      crew_named(admin, "Medics").id,
      crew_named(admin, "Stagehands").id,
    ]
    var choices = List<(Role, CrewId?)>()
    for role in Role.all {
      for crew_id in crews { choices.push((role, crew_id)) }
    }

    for earlier in choices {
      for last in choices {
        for (name, (role, crew_id)) in [("Mo", earlier), ("Maureen", last)] {
          admin.send(Server.people.invite(name, "mo@example.com", role, crew_id))
          expect admin.send(Server.people.list())[1..].map(it => (it.name, it.role, it.crew?.id))
            == [(Text(name), role, crew_id)]
        }
      }
    }
  })
}
