// What crew members see.
import calls { Edit, Seen }
import test_tabs { becomes_true, css, wait }
import server/scenarios { anonymous }
import ./account { joined }
import ./crews
import ./grounds { Name }
import ./main { play }
import ./people
import ./scenes {
  crew_member, crew_named, crews_shown_as, hand_out, id_of, invited, look_at_band, recorded,
  rename_gate, rename_zone, sample_festival, sample_with_wristbands, set_jobs, switch_gate,
  zone_named,
}
import ./zones { ZoneDetails }

test "a crew is sent only the zones and gates of its own route" with scenarios {
  play(() => {
    admin = sample_festival()
    pass = crew_member(admin, "lee", "Artist Liaison").send(Server.wristbands.mine())
      else panic("in a crew")
    expect pass.zones.map(zone => Text(zone.name)) == ["Artist Parking", "Artist Village"]
    expect pass.gates.map(gate => Text(gate.name)) == ["Artists' Door"]

    expect joined("sam").send(Server.wristbands.mine()) is none
    expect anonymous().send(Server.wristbands.mine()) fails e and e.kind is :signed_out
  })
}

test "a late Remove leaves someone in their new crew, and deleting that crew lets them go"
    with scenarios {
  play(() => {
    admin = sample_festival()
    (mo, id) = (crew_member(admin, "mo", "Medics"), id_of(admin, "mo"))
    stagehands = crew_named(admin, "Stagehands")
    admin.send(Server.people.join_crew(id, stagehands.id))
    admin.send(Server.people.leave_crew(id, crew_named(admin, "Medics").id))
    expect mo.send(Server.wristbands.mine())?.crew.id == stagehands.id

    admin.send(Server.crews.delete(stagehands.id, Seen.of(stagehands.details)))
    expect mo.send(Server.wristbands.mine()) is none
    expect admin.send(Server.people.join_crew(id, stagehands.id)) fails e
      and e.message == "That crew has been deleted."
  })
}

test "a wristband isn't marked as handed out if it changed on the way to the desk" with scenarios {
  play(() => {
    admin = sample_festival()
    (medics, coffee) = (crew_named(admin, "Medics"), crew_named(admin, "Coffee Cart"))
    seen = look_at_band(admin, medics.wristband)
    switch_gate(admin, "Goods In")
    expect admin.send(Server.crews.hand_out(medics.id, seen)) fails e
      and e.message.contains("has just changed")
    expect admin.send(
      Server.crews.hand_out(coffee.id, look_at_band(admin, coffee.wristband))
    ) fails e and e.message == "Coffee Cart is cut off, so it has no wristband."
    expect crew_named(admin, "Medics").band is :not_handed_out
  })
}

table Renaming | zone: Str     | new_name: Str | status: Str {
  on_wristband | "Arena"       | "Main Field"  | "To collect"
  alike        | "Arena"       | "ARENA"       | "Handed out"
  elsewhere    | "Cash Office" | "Vault"       | "Handed out"
}

test "a hand-out is refused if a name on it has changed since the organizer looked"
    with scenarios, test_tabs {
  (renaming, has_screen_followed) = (each(Renaming.all), each(false, true))
  play(() => {
    (admin, (olu, _)) = (sample_festival(), invited("olu", :organizer))
    medics = crew_named(admin, "Medics")
    (desk, seen) = (admin.open_tab("/crews/{medics.id}"), look_at_band(admin, medics.wristband))
    rename_zone(olu, renaming.zone, Name(renaming.new_name))
    if has_screen_followed {
      wait(2s)
      desk.click("Mark as handed out")
    } else if renaming is :on_wristband {
      expect admin.send(Server.crews.hand_out(medics.id, seen)) fails e
        and e.message.contains("has just changed")
    } else {
      admin.send(Server.crews.hand_out(medics.id, seen))
    }

    expect crews_shown_as(olu, renaming.status).has("Medics")
  })
}

test "when a gate reopens, a tie goes back to the wristband that the crew wears" with scenarios {
  play(() => {
    admin = sample_festival()

    // With this score, the Medics' ways by the road and by Backstage both cost 12.
    road = ZoneDetails { name: "Service Road", score: 3 }
    _ = admin.send(Server.zones.update(zone_named(admin, road.name).id, Edit.of(road, ZoneDetails {
      ..road,
      score: 4,
    })))

    medics = crew_named(admin, "Medics")
    hand_out(admin, "Medics")

    switch_gate(admin, "Goods In")
    expect crew_named(admin, "Medics").band is :out_of_date(_)
      and crew_named(admin, "Medics").score == medics.score
    switch_gate(admin, "Goods In")
    expect crew_named(admin, "Medics").band is :current
  })
}

test "a wristband isn't current once a name on it has gone to another zone" with scenarios {
  play(() => {
    admin = sample_festival()
    hand_out(admin, "Medics")
    rename_zone(admin, "Arena", "Main Field")
    rename_zone(admin, "Cash Office", "Arena")
    expect crew_named(admin, "Medics").band is :out_of_date(_)
  })
}

// ## Through the page

test "renaming a zone calls for a swap, unless the names are alike" with scenarios, test_tabs {
  play(() => {
    admin = sample_with_wristbands()
    phone = crew_member(admin, "mo", "Medics").open_tab("/")
    plans = admin.send(Server.festival.overview()).crews.map(crew => crew.jobs)
    rename_zone(admin, "Arena", "ARENA")
    expect crews_shown_as(admin, "Handed out").size == 7

    rename_zone(admin, "ARENA", "Main Field")
    expect crews_shown_as(admin, "To swap")
      == ["Cash Runners", "Coffee Cart", "Medics", "Noodle Bar", "Photographers"]
    expect crews_shown_as(admin, "Handed out") == ["Artist Liaison", "Stagehands"]
    expect admin.send(Server.festival.overview()).crews.map(crew => crew.jobs) == plans
    expect becomes_true(
      2s,
      () => phone.texts(css(".alert")) == [
        "A zone has been renamed, so swap your wristband for this one. Arena is now Main Field.",
      ],
    )
    expect admin.open_tab("/crews/{crew_named(admin, "Medics").id}").texts(css(".hand-out p"))
      == ["The crew's wristband is out of date. Arena is now Main Field."]

    rename_zone(admin, "Main Field", "Arena")
    expect crews_shown_as(admin, "Handed out").size == 7
  })
}

test "renaming a zone to its Turkish capitals calls for no swap" with scenarios, test_tabs {
  play(() => {
    admin = sample_festival()
    rename_zone(admin, "Artist Village", "Ana Giriş")
    hand_out(admin, "Artist Liaison")
    tab = admin.open_tab("/map?zone={zone_named(admin, "Ana Giriş").id}")
    tab.click("Edit zone")
    tab.type("Name", "ANA GİRİŞ")
    expect tab.is_visible("This name makes no crew swap its wristband.")
    tab.click("Save")
    expect tab.texts(css(".panel-header h2")) == ["ANA GİRİŞ"]
    expect crews_shown_as(admin, "Handed out") == ["Artist Liaison"]
  })
}

test "a crew is told the new names of the zones that it keeps, and not of those that it loses"
    with scenarios, test_tabs {
  play(() => {
    admin = sample_with_wristbands()
    switch_gate(admin, "Goods In")
    rename_zone(admin, "Arena", "Main Field")
    rename_zone(admin, "Service Road", "Cash Lane")
    phone = crew_member(admin, "nia", "Noodle Bar").open_tab("/")
    expect phone.texts(css(".alert")) == [
      "Your route has changed, so swap your wristband for this one. "
        + "Gains Backstage. Loses Loading Dock, Service Road. Arena is now Main Field.",
    ]
    expect not phone.received_text().contains("Cash Lane")
  })
}

test "the desk hands out a wristband, and swaps it after a closure" with scenarios, test_tabs {
  play(() => {
    admin = sample_festival()
    phone = crew_member(admin, "nia", "Noodle Bar").open_tab("/")
    expect phone.is_visible("Collect this wristband from the organizers.")

    desk = admin.open_tab("/crews/{crew_named(admin, "Noodle Bar").id}")
    desk.click("Mark as handed out")
    expect becomes_true(2s, () => phone.count(css(".alert")) == 0)
    desk.visit("/wristbands")
    expect desk.texts(css(".wristband strong"))
      == ["Artist Liaison", "Cash Runners", "Coffee Cart", "Medics", "Photographers", "Stagehands"]
    desk.click("Include those handed out")
    expect desk.count(css(".wristband")) == 7

    switch_gate(admin, "Goods In")
    expect becomes_true(2s, () => phone.count(css(".alert")) == 1)
    expect phone.has_text(
      css(".alert"),
      "swap your wristband for this one. Gains Backstage. Loses Loading Dock, Service Road.",
    )
    desk.visit("/map")
    expect desk.texts(css(".crew-links a:has(.warning) b")) == ["Noodle Bar"]
    desk.visit("/crews")
    expect desk.texts(css("tbody tr:nth-child(6) .status")) == ["To swap"]
    desk.click("Noodle Bar")
    desk.click("Mark as handed out")
    expect desk.is_visible("The crew has this wristband.")
  })
}

test "a caterer's open screen follows her crew, and the gates on its route"
    with scenarios, test_tabs {
  play(() => {
    admin = sample_festival()
    phone = joined("nia").open_tab("/")
    expect phone.is_visible("You aren't in a crew yet") and phone.count(css("nav a")) == 0

    office = admin.open_tab("/crews")
    office.click("Noodle Bar")
    office.type("Add someone", "nia")
    office.click(css("[role=option]"))
    expect becomes_true(2s, () => phone.count(css(".wristband")) == 1)
    expect phone.texts(css(".wristband .badge"))
      == ["Crew Camp", "Loading Dock", "Service Road", "Food Court", "Arena", "Production Yard"]
    expect phone.count(css(".route-map .zone")) == 6
    expect phone.count(css(".lane.way-in")) == 3 and phone.count(css(".lane.way-out")) == 3
    expect not phone.received_text().contains("Backstage")

    switch_gate(admin, "Kitchen Gate")
    expect becomes_true(2s, () => phone.count(css(".wristband .badge")) == 5)
    expect phone.texts(css(".way-in b"))
      == ["Crew Camp", "Production Yard", "Backstage", "Arena", "Food Court"]
    expect phone.texts(css(".way-out b")) == ["Food Court", "Arena", "Production Yard", "Crew Camp"]

    switch_gate(admin, "Food Arch")
    expect becomes_true(2s, () => phone.is_visible("This job is unreachable"))
    expect phone.count(css(".wristband")) == 0 and phone.count(css(".route-map")) == 0

    office.click("Remove nia")
    expect becomes_true(2s, () => phone.is_visible("You aren't in a crew yet"))
  })
}

test "a crew is told when its own route last changed, and not another's" with scenarios, test_tabs {
  play(() => {
    admin = sample_festival()
    (lee, mo) = (crew_member(admin, "lee", "Artist Liaison"), crew_member(admin, "mo", "Medics"))
    wait(5m)
    switch_gate(admin, "Goods In")
    wait(2m)
    expect lee.open_tab("/").texts(css("time")) == ["7 minutes ago"]
    expect mo.open_tab("/").texts(css("time")) == ["2 minutes ago"]
  })
}

test "renaming a gate changes a crew's directions, and calls for no new wristband"
    with scenarios, test_tabs {
  play(() => {
    admin = sample_with_wristbands()
    phone = crew_member(admin, "lee", "Artist Liaison").open_tab("/")
    rename_gate(admin, "Artists' Door", "Star Gate")
    wait(2s)
    expect phone.texts(css(".way small")) == ["Through Star Gate", "Through Star Gate"]
    expect phone.count(css(".alert")) == 0
    expect recorded(admin)[0] == "edited the gate Star Gate"

    desk = admin.open_tab("/wristbands")
    expect desk.is_visible("No crew is waiting for a wristband.") and desk.is_disabled("Print")
  })
}

test "a crew whose only job is at its start has a wristband of that zone, and no map"
    with scenarios, test_tabs {
  play(() => {
    admin = sample_with_wristbands()
    set_jobs(admin, "Medics", ["Crew Camp"])
    phone = crew_member(admin, "mo", "Medics").open_tab("/")
    expect phone.texts(css(".wristband .badge")) == ["Crew Camp"]
    expect phone.is_visible(
      "The job is where the crew starts, so there are no gates to go through."
    )
    expect phone.count(css(".route-map, .unreachable")) == 0
    expect crew_named(admin, "Medics").score == 0
    expect crews_shown_as(admin, "Cut off") == ["Fireworks"]
  })
}
