// Most scenes start from the sample festival, and find its parts by name with these helpers.
import calls { Edit, Seen }
import server/scenarios { Reply, TestClient }
import ./account { signed_in }
import ./crews { CrewDetails }
import ./festival { ShownCrew, ShownGate, ShownZone }
import ./grounds { GateId }
import ./main { play }
import ./several_gates { GateSetting, JointForecast }

// Loads the sample, and returns the admin.
pub fn sample_festival() -> TestClient {
  admin = signed_in("admin")
  admin.send(Server.sample.load())
  admin
}

pub fn zone_named(organizer: TestClient, name: Str) -> ShownZone {
  zones = copy organizer.send(Server.festival.overview()).zones
  zones.first_where(zone => zone.name == name) else panic("no such zone")
}

pub fn gate_named(organizer: TestClient, name: Str) -> ShownGate {
  gates = copy organizer.send(Server.festival.overview()).gates
  gates.first_where(gate => gate.name == name) else panic("no such gate")
}

pub fn crew_named(organizer: TestClient, name: Str) -> ShownCrew {
  crews = copy organizer.send(Server.festival.overview()).crews
  crews.first_where(crew => crew.details.name == name) else panic("no such crew")
}

pub fn set_jobs(organizer: TestClient, crew: Str, zones: [Str]) {
  ShownCrew { id, details, .. } = crew_named(organizer, crew)
  jobs = zones.map(name => zone_named(organizer, name).id)
  _ = organizer.send(Server.crews.update(id, Edit.of(details, CrewDetails { ..details, jobs })))
}

// What an organizer has on their screen when they close or open several gates.
pub data Press { ticked: List<GateSetting>, is_closed: Bool, forecast: JointForecast }

pub fn look_at_gates(organizer: TestClient, ids: [GateId], is_closed: Bool) -> Press {
  settings = copy organizer.send(Server.festival.overview()).settings
  Press {
    ticked: ids.filter_map(id => settings.first_where(it => it.id == id)),
    is_closed,
    forecast: organizer.send(Server.several_gates.forecast(ids, is_closed)),
  }
}

pub fn Press.post(self, caller: TestClient) -> Reply {
  caller.post_call(
    Server.several_gates.switch(Seen.of(@ticked), @is_closed, Seen.of(@forecast.losses))
  )
}

test "the sample's scores are those worked out by hand, and it's only loaded once" with scenarios {
  play(() => {
    admin = sample_festival()
    crews = copy admin.send(Server.festival.overview()).crews
    expect crews.map(crew => "{crew.details.name} {crew.score else -1}") == [
      "Noodle Bar 11", "Coffee Cart 11", "Stagehands 21", "Artist Liaison 12",
      "Photographers 16", "Cash Runners 21", "Medics 11", "Fireworks -1",
    ]
    expect admin.send(Server.sample.load()) fails e and e.message.contains("no zones yet")
  })
}
