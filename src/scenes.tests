// The helpers that scenes share. Most scenes start from the sample festival, and find its parts by
// name. Apart from these, a scene needs `play` from main.tests, and may sign in with account.tests.
import calls { Edit, Seen }
import test_tabs { BrowserTab, css, wait }
import server/scenarios { anonymous, checkpoint, Reply, TestClient }
import ../share/crew_effects { Effect }
import ../share/grounds { GateId, Name, ZoneId }
import ./account { joined, mailed_code, signed_in }
import ./activity
import ./closures { Barrier, Decision, Forecast }
import ./crews { CrewDetails }
import ./festival { Overview, ShownCrew, ShownGate, ShownZone }
import ./gates { GateDetails }
import ./people
import ./printed_bands { SeenZone }
import ./reset
import ./roles { Role }
import ./sample
import ./several_gates { GateSetting, JointForecast }
import ./zones { ZoneDetails }

// ## The festival and its people

// Loads the sample, and returns the admin.
pub fn sample_festival() -> TestClient {
  admin = signed_in("admin")
  admin.send(Server.sample.load())
  admin
}

// The same, with seven wristbands handed out. Fireworks is cut off, so it gets none.
pub fn sample_with_wristbands() -> TestClient {
  admin = sample_festival()
  for crew in admin.send(Server.festival.overview()).crews {
    if crew.jobs[0].plan is :routed(_) { hand_out(admin, crew.details.name) }
  }

  admin
}

// Returns someone whom the admin has invited, and their account's id.
pub fn invited(name: Str, role: Role = :crew) -> (TestClient, Text) {
  (admin, since) = (signed_in("admin"), checkpoint())
  admin.send(Server.people.invite(name, "{name}@example.com", role))
  anonymous().send(Server.reset.set_password(mailed_code(name, since), "a-password"))
  (signed_in(name), id_of(admin, name))
}

pub fn id_of(staff: TestClient, name: Str) -> Text {
  everyone = staff.send(Server.people.list())
  copy (everyone.first_where(it => it.email == "{name}@example.com") else panic("not listed")).id
}

pub fn crew_member(organizer: TestClient, name: Str, crew: Str) -> TestClient {
  person = joined(name)
  move_to(organizer, name, crew)
  person
}

// ## Asking the server

pub fn zone_named(organizer: TestClient, name: Str) -> ShownZone {
  zones = copy organizer.send(Server.festival.overview()).zones
  zones.first_where(zone => zone.name == name) else panic("no such zone")
}

pub fn gate_named(organizer: TestClient, name: Str) -> ShownGate {
  gates = copy organizer.send(Server.festival.overview()).gates
  gates.first_where(gate => gate.name == name) else panic("no such gate")
}

pub fn crew_named(organizer: TestClient, name: Str) -> ShownCrew {
  crews = copy organizer.send(Server.festival.overview()).crews
  crews.first_where(crew => crew.details.name == name) else panic("no such crew")
}

// What a form or a press sends of a gate that's shown.
pub fn gate_details(gate: ShownGate) -> GateDetails {
  GateDetails { name: gate.name, from: gate.from, to: gate.to, is_one_way: gate.is_one_way }
}

pub fn closed_gates(organizer: TestClient) -> List<Text> {
  gates = copy organizer.send(Server.festival.overview()).gates
  gates.filter(gate => gate.is_closed).map(gate => Text(gate.name)).sorted()
}

// Newest first.
pub fn recorded(organizer: TestClient) -> List<Text> {
  organizer.send(Server.activity.newest(none)).entries.map(entry => entry.what)
}

// All that a refused change has to leave as it was.
pub fn everything(organizer: TestClient) -> (Overview, List<Text>) {
  (organizer.send(Server.festival.overview()), recorded(organizer))
}

// ## Looking now, to decide later

pub fn forecast_for(organizer: TestClient, barrier: Barrier) -> Forecast {
  organizer.send(Server.closures.forecast(barrier)) else panic("it has been deleted")
}

pub fn look_at_gate(organizer: TestClient, gate: Str) -> Seen<Decision> {
  Seen.of(forecast_for(organizer, :gate(gate_named(organizer, gate).id)).decision)
}

// What an organizer has on their screen when they close or open several gates.
pub data Press { ticked: List<GateSetting>, is_closed: Bool, forecast: JointForecast }

pub fn look_at_gates(organizer: TestClient, ids: [GateId], is_closed: Bool) -> Press {
  settings = copy organizer.send(Server.festival.overview()).settings
  Press {
    ticked: ids.filter_map(id => settings.first_where(it => it.id == id)),
    is_closed,
    forecast: organizer.send(Server.several_gates.forecast(ids, is_closed)),
  }
}

pub fn look_at_named_gates(organizer: TestClient, names: [Str], is_closed: Bool) -> Press {
  look_at_gates(organizer, names.map(name => gate_named(organizer, name).id), is_closed)
}

pub fn Press.post(self, caller: TestClient) -> Reply {
  caller.post_call(
    Server.several_gates.switch(Seen.of(@ticked), @is_closed, Seen.of(@forecast.losses))
  )
}

// A wristband with these zones, as the organizer's screen would show it now.
pub fn look_at_band(organizer: TestClient, ids: [ZoneId]) -> Seen<List<SeenZone>> {
  zones = copy organizer.send(Server.festival.overview()).zones
  shown = ids.filter_map(id => zones.first_where(zone => zone.id == id))
  Seen.of(shown.map(zone => SeenZone { id: zone.id, name_as_read: zone.name_as_read }))
}

// ## Changes, which have to be accepted

// Returns the effects, which have to be those that were forecast.
pub fn switch_barrier(organizer: TestClient, barrier: Barrier) -> List<Effect> {
  Forecast { decision, effects } = forecast_for(organizer, barrier)
  expect organizer.send(Server.closures.switch(Seen.of(decision))) == effects
  effects
}

pub fn switch_gate(organizer: TestClient, gate: Str) {
  _ = switch_barrier(organizer, :gate(gate_named(organizer, gate).id))
}

pub fn switch_zone(organizer: TestClient, zone: Str) {
  _ = switch_barrier(organizer, :zone(zone_named(organizer, zone).id))
}

pub fn set_gates(organizer: TestClient, names: [Str], is_closed: Bool) {
  expect look_at_named_gates(organizer, names, is_closed).post(organizer).status() == 200
}

pub fn rename_zone(organizer: TestClient, zone: Str, new_name: Name) {
  ShownZone { id, name, score, .. } = zone_named(organizer, zone)
  change = Edit.of(ZoneDetails { name, score }, ZoneDetails { name: new_name, score })
  _ = organizer.send(Server.zones.update(id, change))
}

pub fn rename_gate(organizer: TestClient, name: Str, new_name: Name) {
  gate = gate_named(organizer, name)
  change = Edit.of(gate_details(gate), GateDetails { ..gate_details(gate), name: new_name })
  _ = organizer.send(Server.gates.update(gate.id, Seen.of([]), change))
}

pub fn delete_gate(organizer: TestClient, name: Str) {
  gate = gate_named(organizer, name)
  organizer.send(Server.gates.delete(gate.id, Seen.of(gate_details(gate))))
}

pub fn set_jobs(organizer: TestClient, crew: Str, zones: [Str]) {
  ShownCrew { id, details, .. } = crew_named(organizer, crew)
  jobs = zones.map(name => zone_named(organizer, name).id)
  _ = organizer.send(Server.crews.update(id, Edit.of(details, CrewDetails { ..details, jobs })))
}

pub fn hand_out(organizer: TestClient, crew: Str) {
  ShownCrew { id, wristband, .. } = crew_named(organizer, crew)
  organizer.send(Server.crews.hand_out(id, look_at_band(organizer, wristband)))
}

pub fn move_to(organizer: TestClient, name: Str, crew: Str) {
  organizer.send(Server.people.join_crew(id_of(organizer, name), crew_named(organizer, crew).id))
}

pub fn delete_crew(organizer: TestClient, name: Str) {
  crew = crew_named(organizer, name)
  organizer.send(Server.crews.delete(crew.id, Seen.of(crew.details)))
}

// ## Reading the screens

pub const hand_it_in = "Hand in your old wristband to the organizers."
pub const change_it = "Hand in your old wristband to the organizers, and collect this one."

pub fn open_crew(organizer: TestClient, crew: Str) -> BrowserTab {
  organizer.open_tab("/crews/{crew_named(organizer, crew).id}")
}

pub fn gates_of(tab: BrowserTab, way: Str) -> List<Text> {
  tab.texts(css(".{way} small")).map(it => it.replace("Through ", "").replace(" (one-way)", ""))
}

// What the Crews screen has in this crew's column of statuses.
pub fn status_of(organizer: TestClient, crew: Str) -> List<Text> {
  tab = organizer.open_tab("/crews")
  tab.type(css("input[type=search]"), crew)
  found = tab.texts(css("tbody td:last-child span"))
  tab.close()
  found
}

// The crews that have this status on the Crews screen.
pub fn crews_shown_as(organizer: TestClient, status: Str) -> List<Text> {
  tab = organizer.open_tab("/crews")
  statuses = tab.texts(css("tbody .status"))
  var found = List<Text>()
  for i, name in tab.texts(css("tbody .row-link")) {
    if statuses[i] == status { found.push(name) }
  }

  tab.close()
  found
}

// ## Ticking gates on the Gates screen

pub fn tick(tab: BrowserTab, gates: [Str]) {
  for gate in gates { tab.click("Tick {gate}") }
}

pub fn named_as_ticked(tab: BrowserTab) -> List<Text> { tab.texts(css(".ticked-gates li")) }

pub fn search(tab: BrowserTab, words: Str) {
  tab.type(css("input[type=search]"), words)
  wait(1s)
}

// `verb` is "Close" or "Open".
pub fn confirm(tab: BrowserTab, verb: Str) {
  tab.click("{verb} gates")
  tab.click("{verb} them")
  wait(2s)
}
