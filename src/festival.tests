// What the organizers' map shows.
import random
import test_tabs { BrowserTab, css }
import server/scenarios { TestClient }
import ../share/map_size { zone_height, zone_width }
import ./account { signed_in }
import ./gates { GateDetails }
import ./main { play }
import ./plain_festival { Festival }
import ./scenes { sample_festival, zone_named }

test "an organizer lands on an empty map, and loads the sample" with scenarios, test_tabs {
  play(() => {
    tab = signed_in("admin").open_tab("/")
    expect tab.address() == "/map" and tab.is_disabled("Add gate")
    tab.click("Load a sample festival")
    expect tab.count(css(".zone")) == 13 and tab.count(css(".gate")) == 17
    expect tab.texts(css(".stats dd")) == ["7", "1", "1"]
    expect tab.texts(css(".gate.closed")) == ["Yard Gate"] and tab.count(css(".crowded")) == 0
    expect tab.texts(css(".gate:has(.one-way)")) == ["Pit Steps", "Turnstile", "Goods In"]
    expect tab.texts(css(".zone:has(.tag) text")) == ["Pyro Store", "10", "1 crew cut off"]

    // Goods In leads right and a little up, from (120, 660) to (430, 640).
    expect tab.attribute(css("[aria-label='Gate Goods In'] path"), "transform") == "rotate(-4)"
  })
}

test "choosing a crew draws its route, each way in its own lane" with scenarios, test_tabs {
  play(() => {
    tab = sample_festival().open_tab("/map")
    tab.click("Route of Artist Liaison")
    expect tab.is_visible("2 zones on its wristband, scoring 12")
    expect tab.texts(css(".zone:not(.faded) :is(.name, .tag)"))
      == ["Artist Parking", "Start", "Artist Village", "Job"]

    // The zones are at (130, 90) and (440, 70).
    expect tab.attribute(css(".lane.way-in"), "d") == "M 130 95 Q 285 85 440 75"
    expect tab.attribute(css(".lane.way-out"), "d") == "M 440 65 Q 285 75 130 85"

    tab.click("Back to all crews")
    expect tab.count(css(".lane")) == 0 and tab.count(css(".faded")) == 0
  })
}

test "the map marks where a crew is kept out" with scenarios, test_tabs {
  play(() => {
    tab = sample_festival().open_tab("/map")
    tab.click("Route of Coffee Cart")
    expect tab.texts(css("[aria-label='Zone Backstage'] .tag")) == ["Kept out"]
  })
}

test "two gates between the same zones are drawn apart" with scenarios, test_tabs {
  play(() => {
    admin = sample_festival()
    (from, to) = (zone_named(admin, "Artist Village").id, zone_named(admin, "Artist Parking").id)
    _ = admin.send(Server.gates.add(GateDetails { name: "Exit", from, to, is_one_way: true }))

    // Halfway between the zones is (285, 80).
    tab = admin.open_tab("/map")
    expect tab.attribute("Gate Artists' Door", "transform") == "translate(283 48)"
    expect tab.attribute("Gate Exit", "transform") == "translate(287 112)"
    tab.press_in("Gate Exit", "space")
    expect tab.is_visible("Artist Village → Artist Parking")
  })
}

// The app places the zones, and each gate joins two of them at random.
pub fn crowded_festival(seed: u64, zone_count: Int = 30, gate_count: Int = 45) -> TestClient {
  var rng = random.new(seed), festival = Festival { admin: signed_in("admin") }
  zones = List.filled_by(zone_count, _ => festival.add_zone(Score(rng.below(11))))
  for n in 0..gate_count {
    from = n % zone_count
    festival.add_gate(
      zones[from],
      zones[(from + 1 + rng.below(zone_count - 1)) % zone_count],
      n % 4 == 0,
    )
  }

  festival.admin
}

fn place_of(tab: BrowserTab, gate: Str) -> (Int, Int) {
  moved = tab.attribute("Gate {gate}", "transform") else panic("it's drawn")
  [x, y] = moved
      .replace("translate(", "")
      .replace(")", "")
      .split(' ')
      .list()
      .filter_map(it => it.to_int())
    else panic("it has two numbers")
  (x, y)
}

test "with 30 zones and 45 gates, no zone hides a marker, and a chosen gate's name is on top"
    with scenarios, test_tabs {
  seed = each(1, 2, 3)
  play(() => {
    admin = crowded_festival(u64(seed))
    (site, tab) = (admin.send(Server.festival.overview()), admin.open_tab("/map"))

    // What's drawn later is on top.
    expect tab.count(css(".gate")) == 45 and tab.count(css(".gate ~ .zone")) == 0

    // Nor is a marker's middle on a zone, or on another marker.
    places = site.gates.map(gate => place_of(tab, gate.name))
    for i, (x, y) in places {
      expect site.zones.all(
        zone => (zone.spot.x - x).abs() > zone_width / 2
          or (zone.spot.y - y).abs() > zone_height / 2
      )
      expect places[..i].all(other => (other.0 - x).abs() > 15 or (other.1 - y).abs() > 15)
    }

    for gate in site.gates[..3] {
      tab.press_in("Gate {gate.name}", "enter")
      expect tab.texts(css(".grounds > .gate-label:last-child")) == [gate.name]
    }
  })
}
