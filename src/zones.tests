import test_tabs { css, wait }
import server/scenarios
import ../share/map_size { zone_height, zone_width }
import ./account { signed_in }
import ./crews { CrewDetails }
import ./main { play }
import ./scenes { crew_named, sample_festival, sample_with_wristbands, zone_named }

test "an organizer adds zones, and is told what's wrong with a bad one" with scenarios, test_tabs {
  play(() => {
    tab = signed_in("admin").open_tab("/zones")
    expect tab.is_visible("There are no zones yet.")
    for (name, score) in [("Stage", "8"), ("Camp", "0"), ("stage ", "2")] {
      tab.click("Add zone")
      tab.type("Name", name)
      tab.type("Sensitivity score", score)
      tab.click("Add")
    }

    expect tab.is_visible("There's already a zone called Stage.")
    tab.click("Cancel")
    expect tab.texts(css("tbody td")) == ["Camp", "0", "Public", "0", "Stage", "8", "High", "0"]
  })
}

test "new zones are never put on top of each other" {
  var zones = List<Zone>()
  for _ in 0..max_zones {
    spot = roomiest_spot(zones)
    expect zones.all(
      zone => (zone.spot.x - spot.x).abs() > zone_width
        or (zone.spot.y - spot.y).abs() > zone_height
    )
    zones.push(Zone { name: "Zone", score: 0, spot })
  }
}

test "raising a zone's score sends crews round it" with scenarios, test_tabs {
  play(() => {
    admin = sample_festival()
    tab = admin.open_tab("/map")
    tab.click("Zone Service Road")
    tab.click("Edit zone")
    tab.type("Sensitivity score", "11")
    tab.click("Save")
    expect zone_named(admin, "Service Road").score == 3

    tab.type("Sensitivity score", "6")
    tab.click("Save")

    // The Coffee Cart is kept out of Backstage, so it pays the three points more.
    expect crew_named(admin, "Noodle Bar").score == 13
      and crew_named(admin, "Coffee Cart").score == 14
    expect tab.is_visible("On 1 wristband")
  })
}

test "the form says how many crews a name would make swap, before it can be saved"
    with scenarios, test_tabs {
  play(() => {
    admin = sample_with_wristbands()
    tab = admin.open_tab("/map")
    tab.click("Zone Arena")
    tab.click("Edit zone")
    expect tab.count(css("dialog .alert")) == 0
    tab.type("Name", "ARENA")
    expect tab.texts(css("dialog .alert")) == ["This name makes no crew swap its wristband."]

    tab.set_network(:offline)
    tab.type("Name", "Main Field")
    expect tab.is_disabled("Save")
    tab.set_network(:ok)
    wait(10s)
    expect tab.texts(css("dialog .alert")) == ["With this name, 5 crews would have to swap."]
    expect crew_named(admin, "Medics").band is :current
    tab.click("Save")
    expect crew_named(admin, "Medics").band is :out_of_date(_)

    // Those five have to swap already.
    tab.click("Edit zone")
    tab.type("Name", "Big Field")
    expect tab.texts(css("dialog .alert")) == ["This name makes no crew swap its wristband."]
  })
}

test "a zone is only deleted once it has no gates and no jobs" with scenarios {
  play(() => {
    admin = sample_festival()
    (pit, lake) =
      (ZoneDetails { name: "Press Pit", score: 5 }, ZoneDetails { name: "Lake", score: 2 })
    expect admin.send(Server.zones.delete(zone_named(admin, pit.name).id, Seen.of(pit))) fails e
      and e.message == "Delete this zone's gates first: Pit Steps, Pit Gate."

    id = admin.send(Server.zones.add(lake))
    divers = CrewDetails { name: "Divers", start: 1, jobs: [id] }
    divers_id = admin.send(Server.crews.add(divers))
    expect admin.send(Server.zones.delete(id, Seen.of(lake))) fails e
      and e.message == "Divers starts or works here. Move that crew first."

    _ = admin.send(Server.crews.update(divers_id, Edit.of(divers, CrewDetails {
      ..divers,
      jobs: [1],
      barred: [id],
    })))

    admin.send(Server.zones.delete(id, Seen.of(lake)))
    expect crew_named(admin, "Divers").details.barred.is_empty()
  })
}

test "a zone is moved by dragging or by the keys, but not off the map" with scenarios, test_tabs {
  play(() => {
    admin = sample_festival()
    tab = admin.open_tab("/map")
    tab.click("Arrange")
    for _ in 0..2 { tab.press_in("Move Crew Camp", "ArrowLeft") }
    tab.press_in("Move Crew Camp", "ArrowDown")
    expect zone_named(admin, "Crew Camp").spot == Spot { x: 85, y: 390 }

    tab.point_at(css(".arranging"), 770.0, 400.0)
    tab.pointer_down()
    tab.point_at(css(".arranging"), 580.0, 240.0)
    tab.pointer_up()

    // The pointer moves by whole pixels, which aren't quite the map's units.
    Spot { x, y } = zone_named(admin, "Arena").spot
    expect (x - 580).abs() <= 2 and (y - 240).abs() <= 2
  })
}

test "the table counts a zone's gates whichever way they face" with scenarios, test_tabs {
  play(() => {
    tab = sample_festival().open_tab("/zones")
    tab.type(css("input[type=search]"), "Arena")
    expect tab.texts(css("tbody td")) == ["Arena", "1", "Low", "5"]
  })
}
