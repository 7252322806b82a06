// What crew members see.
import calls { Seen }
import test_tabs { becomes_true, css, wait }
import server/scenarios { anonymous }
import ./account { joined }
import ./crews
import ./main { play }
import ./people
import ./scenes {
  crew_member, crew_named, crews_shown_as, id_of, recorded, rename_gate, sample_festival,
  sample_with_wristbands, set_jobs, switch_gate,
}

test "a crew is sent only the zones and gates of its own route" with scenarios {
  play(() => {
    admin = sample_festival()
    pass = crew_member(admin, "lee", "Artist Liaison").send(Server.wristbands.mine())
      else panic("in a crew")
    expect pass.zones.map(zone => Text(zone.name)) == ["Artist Parking", "Artist Village"]
    expect pass.gates.map(gate => Text(gate.name)) == ["Artists' Door"]

    expect joined("sam").send(Server.wristbands.mine()) is none
    expect anonymous().send(Server.wristbands.mine()) fails e and e.kind is :signed_out
  })
}

test "a late Remove leaves someone in their new crew, and deleting that crew lets them go"
    with scenarios {
  play(() => {
    admin = sample_festival()
    (mo, id) = (crew_member(admin, "mo", "Medics"), id_of(admin, "mo"))
    stagehands = crew_named(admin, "Stagehands")
    admin.send(Server.people.join_crew(id, stagehands.id))
    admin.send(Server.people.leave_crew(id, crew_named(admin, "Medics").id))
    expect mo.send(Server.wristbands.mine())?.crew.id == stagehands.id

    admin.send(Server.crews.delete(stagehands.id, Seen.of(stagehands.details)))
    expect mo.send(Server.wristbands.mine()) is none
    expect admin.send(Server.people.join_crew(id, stagehands.id)) fails e
      and e.message == "That crew has been deleted."
  })
}

// ## Through the page

test "a caterer's open screen follows her crew, and the gates on its route"
    with scenarios, test_tabs {
  play(() => {
    admin = sample_festival()
    phone = joined("nia").open_tab("/")
    expect phone.is_visible("You aren't in a crew yet") and phone.count(css("nav a")) == 0

    office = admin.open_tab("/crews")
    office.click("Noodle Bar")
    office.type("Add someone", "nia")
    office.click(css("[role=option]"))
    expect becomes_true(2s, () => phone.count(css(".wristband")) == 1)
    expect phone.texts(css(".wristband .badge"))
      == ["Crew Camp", "Loading Dock", "Service Road", "Food Court", "Arena", "Production Yard"]
    expect phone.count(css(".route-map .zone")) == 6
    expect phone.count(css(".lane.way-in")) == 3 and phone.count(css(".lane.way-out")) == 3
    expect not phone.received_text().contains("Backstage")

    switch_gate(admin, "Kitchen Gate")
    expect becomes_true(2s, () => phone.count(css(".wristband .badge")) == 5)
    expect phone.texts(css(".way-in b"))
      == ["Crew Camp", "Production Yard", "Backstage", "Arena", "Food Court"]
    expect phone.texts(css(".way-out b")) == ["Food Court", "Arena", "Production Yard", "Crew Camp"]

    switch_gate(admin, "Food Arch")
    expect becomes_true(2s, () => phone.is_visible("This job is unreachable"))
    expect phone.count(css(".wristband")) == 0 and phone.count(css(".route-map")) == 0

    office.click("Remove nia")
    expect becomes_true(2s, () => phone.is_visible("You aren't in a crew yet"))
  })
}

test "a crew is told when its own route last changed, and not another's" with scenarios, test_tabs {
  play(() => {
    admin = sample_festival()
    (lee, mo) = (crew_member(admin, "lee", "Artist Liaison"), crew_member(admin, "mo", "Medics"))
    wait(5m)
    switch_gate(admin, "Goods In")
    wait(2m)
    expect lee.open_tab("/").texts(css("time")) == ["7 minutes ago"]
    expect mo.open_tab("/").texts(css("time")) == ["2 minutes ago"]
  })
}

test "renaming a gate changes a crew's directions, and calls for no new wristband"
    with scenarios, test_tabs {
  play(() => {
    admin = sample_with_wristbands()
    phone = crew_member(admin, "lee", "Artist Liaison").open_tab("/")
    rename_gate(admin, "Artists' Door", "Star Gate")
    wait(2s)
    expect phone.texts(css(".way small")) == ["Through Star Gate", "Through Star Gate"]
    expect phone.count(css(".alert")) == 0
    expect recorded(admin)[0] == "edited the gate Star Gate"

    desk = admin.open_tab("/wristbands")
    expect desk.is_visible("No crew is waiting for a wristband.") and desk.is_disabled("Print")
  })
}

test "a crew whose only job is at its start has a wristband of that zone, and no map"
    with scenarios, test_tabs {
  play(() => {
    admin = sample_with_wristbands()
    set_jobs(admin, "Medics", ["Crew Camp"])
    phone = crew_member(admin, "mo", "Medics").open_tab("/")
    expect phone.texts(css(".wristband .badge")) == ["Crew Camp"]
    expect phone.is_visible(
      "The job is where the crew starts, so there are no gates to go through."
    )
    expect phone.count(css(".route-map, .unreachable")) == 0
    expect crew_named(admin, "Medics").score == 0
    expect crews_shown_as(admin, "Cut off") == ["Fireworks"]
  })
}
