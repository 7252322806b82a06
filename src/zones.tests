import test_tabs { css }
import server/scenarios
import ../share/map_size { zone_height, zone_width }
import ./account { signed_in }
import ./main { play }

test "an organizer adds zones, and is told what's wrong with a bad one" with scenarios, test_tabs {
  play(() => {
    tab = signed_in("admin").open_tab("/zones")
    expect tab.is_visible("There are no zones yet.")
    for (name, score) in [("Stage", "8"), ("Camp", "0"), ("stage ", "2")] {
      tab.click("Add zone")
      tab.type("Name", name)
      tab.type("Sensitivity score", score)
      tab.click("Add")
    }

    expect tab.is_visible("There's already a zone called Stage.")
    tab.click("Cancel")
    expect tab.texts(css("tbody td")) == ["Camp", "0", "Public", "0", "Stage", "8", "High", "0"]
  })
}

test "new zones are never put on top of each other" {
  var zones = List<Zone>()
  for _ in 0..max_zones {
    spot = roomiest_spot(zones)
    expect zones.all(
      zone => (zone.spot.x - spot.x).abs() > zone_width
        or (zone.spot.y - spot.y).abs() > zone_height
    )
    zones.push(Zone { name: "Zone", score: 0, spot })
  }
}
