// A festival in plain maps, kept beside the real server's. Each change is made to both, and the
// server has to accept just those that the rules in NOTES.md allow.
import calls { Edit, Seen }
import server/scenarios { TestClient }
import ../share/crew_effects { Effect, losses_in }
import ../share/grounds { Gate, GateId, Grounds, Name, Score, Spot, Zone, ZoneId }
import ../share/jobs { PlannedJob }
import ../share/route { Step }
import ./account { signed_in }
import ./activity
import ./better_order
import ./closures { Barrier }
import ./crew { CrewId }
import ./crews { CrewDetails }
import ./festival
import ./gates { GateDetails }
import ./people
import ./printed_bands { Printed }
import ./scenes { gate_details, look_at_band, look_at_gates, switch_barrier }
import ./take_backs { Reason }
import ./zones { ZoneDetails }

// `jobs` and `zones` are what the server last showed, once they'd been checked.
pub data PlainCrew {
  details: CrewDetails,
  worn: List<Printed>? = none,
  jobs: List<PlannedJob> = [],
  zones: List<ZoneId> = [],
}

pub fn PlainCrew.is_cut_off(self) -> Bool { not @jobs.any(job => job.plan is :routed(_)) }

pub fn steps_of(jobs: [PlannedJob]) -> List<Step> {
  jobs.flat_map(job => if job.plan is :routed(route) { route.way_in + route.way_out } else { [] })
}

// `told` has the ids of those who should be told to hand in an old wristband.
pub data PlainEntry { whose: Text, reason: Reason, zones: List<Printed>, told: List<Text> = [] }

pub data Festival {
  admin: TestClient,
  grounds: Grounds = Grounds {},
  crews: Map<CrewId, PlainCrew> = Map(),
  memberships: Map<Text, CrewId> = Map(),
  disabled: Set<Text> = Set(),
  left_behind: List<PlainEntry> = [],  // by people, and by crews that were deleted
  names_used: Int = 0,
}

// Each crew has two ways that tie, and the last zone has no gates, so it can be deleted.
pub fn small_festival() -> Festival {
  var festival = Festival { admin: signed_in("admin") }, zones = List<ZoneId>()
  for score in [0, 1, 1, 0, 2, 1] { zones.push(festival.add_zone(Score(score))) }
  for (from, to) in [(0, 1), (0, 2), (1, 3), (2, 3)] {
    festival.add_gate(zones[from], zones[to], false)
  }

  for (from, to) in [(3, 4), (4, 0)] { festival.add_gate(zones[from], zones[to], true) }
  _ = festival.add_crew(zones[0], [zones[3]], [zones[5]])
  _ = festival.add_crew(zones[0], [zones[4]], [])
  festival
}

fn Festival.new_name(edit self) -> Name {
  @names_used += 1
  Name("No. {@names_used}")
}

// ## Zones

pub fn Festival.add_zone(edit self, score: Score) -> ZoneId {
  name = @new_name()
  id = @admin.send(Server.zones.add(ZoneDetails { name, score }))
  @grounds.zones[id] = Zone { name, score }
  id
}

fn Festival.zone_details(self, id: ZoneId) -> ZoneDetails {
  ZoneDetails { name: @grounds.zones[id].name, score: @grounds.zones[id].score }
}

pub fn Festival.edit_zone(edit self, id: ZoneId, score: Score) {
  name = @new_name()
  _ = @admin.send(Server.zones.update(id, Edit.of(@zone_details(id), ZoneDetails { name, score })))
  @grounds.zones[id] = Zone { ..@grounds.zones[id], name, score }
}

// The names in these tests are plain, so two are alike if they differ only in case.
pub fn read_alike(first: Str, second: Str) -> Bool { first.lower_ascii() == second.lower_ascii() }

pub fn Festival.rename_zone(edit self, id: ZoneId, name: Name) {
  was = @zone_details(id)
  renaming = Server.zones.update(id, Edit.of(was, ZoneDetails { ..was, name }))
  if @grounds.zones.any((other, zone) => other != id and read_alike(zone.name, name)) {
    expect @admin.send(renaming) fails e and e.kind is :invalid
    return
  }

  forecast = @admin.send(Server.zones.swaps_if_renamed(id, name))
  current = @crews.keys().filter(crew => @is_current(crew, @crews[crew].zones))
  _ = @admin.send(renaming)
  @grounds.zones[id] = Zone { ..@grounds.zones[id], name }
  expect forecast == current.count(crew => not @is_current(crew, @crews[crew].zones))
}

// Whether the crew wears just the zones of this route, each by the name that it has today.
pub fn Festival.is_current(self, id: CrewId, zones: [ZoneId]) -> Bool {
  worn = @crews[id].worn else return false
  worn.map(zone => zone.id).sorted() == zones.sorted()
    and worn.all(zone => read_alike(zone.name, @grounds.zones[zone.id].name))
}

pub fn Festival.move_zone(self, id: ZoneId) {
  @admin.send(Server.zones.move(id, Spot { x: 100, y: 100 }))
}

pub fn Festival.delete_zone(edit self, id: ZoneId) {
  is_needed = @grounds.gates.any((_, gate) => gate.from == id or gate.to == id)
    or @crews.any((_, crew) => crew.details.start == id or crew.details.jobs.has(id))
  deleting = Server.zones.delete(id, Seen.of(@zone_details(id)))
  if is_needed {
    expect @admin.send(deleting) fails e and e.kind is :invalid
    return
  }

  @admin.send(deleting)
  @grounds.zones.retain((other, _) => other != id)
  for crew_id in @crews.keys() {
    edit crew = @crews[crew_id]
    crew.details.barred.retain(other => other != id)
  }
}

// ## Gates

pub fn Festival.add_gate(edit self, from: ZoneId, to: ZoneId, is_one_way: Bool) {
  name = @new_name()
  adding = Server.gates.add(GateDetails { name, from, to, is_one_way })
  if from == to {
    expect @admin.send(adding) fails e and e.kind is :invalid
    return
  }

  id = @admin.send(adding)
  @grounds.gates[id] = Gate { name, from, to, is_one_way }
}

fn Festival.gate_details(self, id: GateId) -> GateDetails {
  Gate { name, from, to, is_one_way, .. } = @grounds.gates[id]
  GateDetails { name, from, to, is_one_way }
}

// The gate then leads from what was its far side to `to`. Returns the forecast.
pub fn Festival.edit_gate(edit self, id: GateId, to: ZoneId, is_one_way: Bool) -> List<Effect>? {
  was = @gate_details(id)
  details = GateDetails { name: @new_name(), from: was.to, to, is_one_way }
  forecast = @admin.send(Server.gates.forecast(id, details))
  saving = Server.gates.update(id, Seen.of(losses_in(forecast else [])), Edit.of(was, details))
  expect (forecast is none) == (was.to == to)
  if was.to == to {
    expect @admin.send(saving) fails e and e.kind is :invalid
    return none
  }

  _ = @admin.send(saving)
  @grounds.gates[id] = Gate {
    ..@grounds.gates[id],
    name: details.name,
    from: was.to,
    to,
    is_one_way,
  }

  forecast
}

pub fn Festival.delete_gate(edit self, id: GateId) {
  is_in_use = @crews.any((_, crew) => steps_of(crew.jobs).any(step => step.gate == id))
  deleting = Server.gates.delete(id, Seen.of(@gate_details(id)))
  if is_in_use {
    expect @admin.send(deleting) fails e and e.kind is :invalid
    return
  }

  @admin.send(deleting)
  @grounds.gates.retain((other, _) => other != id)
}

// Returns the forecast.
pub fn Festival.switch(edit self, barrier: Barrier) -> List<Effect> {
  effects = switch_barrier(@admin, barrier)
  match barrier {
    :gate(id) => {
      edit gate = @grounds.gates[id]
      gate.is_closed = not gate.is_closed
    }
    :zone(id) => {
      edit zone = @grounds.zones[id]
      zone.is_off_limits = not zone.is_off_limits
    }
  }

  effects
}

// Closes them all or opens them all, and returns the forecast.
pub fn Festival.set_gates(edit self, ids: [GateId], is_closed: Bool) -> List<Effect> {
  press = look_at_gates(@admin, ids, is_closed)
  changed = ids.filter(id => @grounds.gates[id].is_closed != is_closed)
  expect press.post(@admin).status() == if changed.is_empty() { 400 } else { 200 }
  for id in changed {
    edit gate = @grounds.gates[id]
    gate.is_closed = is_closed
  }

  if not changed.is_empty() {
    expect @admin.send(Server.activity.newest(none)).entries[0].effects == press.forecast.effects
  }

  press.forecast.effects
}

// ## Crews

pub fn Festival.add_crew(
  edit self,
  start: ZoneId,
  jobs: List<ZoneId>,
  barred: List<ZoneId>,
) -> CrewId {
  details = CrewDetails { name: @new_name(), start, jobs, barred }
  id = @admin.send(Server.crews.add(details))
  @crews[id] = PlainCrew { details }
  id
}

pub fn Festival.edit_crew(edit self, id: CrewId, jobs: List<ZoneId>, barred: List<ZoneId>) {
  name = @new_name()
  edit crew = @crews[id]
  details = CrewDetails { ..crew.details, name, jobs, barred }
  _ = @admin.send(Server.crews.update(id, Edit.of(crew.details, details)))
  crew.details = details
}

// Takes each crew's offer, if it has one.
pub fn Festival.take_offers(edit self) {
  for id in @crews.keys() {
    offer = @admin.send(Server.better_order.offer(id)) else continue
    @admin.send(Server.better_order.accept(id, Seen.of(offer)))
    edit crew = @crews[id]
    expect offer.jobs.sorted() == crew.details.jobs.sorted()
    crew.details.jobs = offer.jobs

    crews = copy @admin.send(Server.festival.overview()).crews
    shown = crews.first_where(it => it.id == id) else panic("it exists")
    expect shown.score == offer.score
      and offer.score < crew.zones.sum(it => Int(@grounds.zones[it].score))
    expect offer.gains == shown.wristband.filter(it => not crew.zones.has(it))
    expect offer.loses == crew.zones.filter(it => not shown.wristband.has(it))
  }
}

pub fn Festival.hand_out(edit self, id: CrewId) {
  edit crew = @crews[id]
  handing_out = Server.crews.hand_out(id, look_at_band(@admin, crew.zones))
  if crew.is_cut_off() {
    expect @admin.send(handing_out) fails e and e.kind is :invalid
    return
  }

  @admin.send(handing_out)
  crew.worn = crew.zones.map(zone => Printed { id: zone, name: @grounds.zones[zone].name })
}

pub fn Festival.delete_crew(edit self, id: CrewId) {
  @admin.send(Server.crews.delete(id, Seen.of(@crews[id].details)))
  if @crews[id].worn is some(zones) {
    told = @memberships.keys().filter(person_id => @memberships[person_id] == id)
    @left_behind.push(PlainEntry {
      whose: @crews[id].details.name,
      reason: :crew_deleted,
      zones,
      told,
    })
  }

  @crews.retain((other, _) => other != id)
  @memberships.retain((_, crew_id) => crew_id != id)
}

// ## People

pub fn Festival.join(edit self, person_id: Text, crew_id: CrewId) {
  @admin.send(Server.people.join_crew(person_id, crew_id))
  if @memberships.get(person_id) != crew_id { @list_person(person_id, :left_crew) }
  @memberships[person_id] = crew_id
}

pub fn Festival.leave(edit self, person_id: Text, crew_id: CrewId) {
  @admin.send(Server.people.leave_crew(person_id, crew_id))
  if @memberships.get(person_id) != crew_id { return }
  @list_person(person_id, :left_crew)
  _ = @memberships.swap_remove(person_id)
}

pub fn Festival.set_disabled(edit self, person_id: Text, is_disabled: Bool) {
  @admin.send(Server.people.set_disabled(person_id, is_disabled))
  if is_disabled {
    @list_person(person_id, :disabled)
    _ = @disabled.add(person_id)
  } else {
    _ = @disabled.swap_remove(person_id)
  }
}

fn Festival.list_person(edit self, person_id: Text, reason: Reason) {
  if @disabled.has(person_id) { return }
  zones = @crews[@memberships.get(person_id) else return].worn else return
  everyone = @admin.send(Server.people.list())
  whose = everyone.first_where(it => it.id == person_id)?.name else panic("they have an account")
  @left_behind.push(PlainEntry { whose, reason, zones, told: [person_id] })
}

// ## Wristbands to take back

fn Festival.cut_off_wearers(self) -> List<CrewId> {
  @crews.keys().filter(id => @crews[id].is_cut_off() and @crews[id].worn is not none)
}

pub fn Festival.to_take_back(self) -> List<PlainEntry> {
  @cut_off_wearers().map(id => PlainEntry {
    whose: @crews[id].details.name,
    reason: :cut_off,
    zones: @crews[id].worn else [],
  }) + @left_behind
}

pub fn Festival.mark(edit self, position: Int) {
  entries = @admin.send(Server.take_backs.list())
  @admin.send(Server.take_backs.mark(Seen.of(entries[position])))
  cut_off = @cut_off_wearers()
  if cut_off.get(position) is some(id) {
    edit crew = @crews[id]
    crew.worn = none
  } else {
    _ = @left_behind.remove(position - cut_off.size)
  }
}

// Whose wristband has this zone or its name, though it's on that list or their route goes
// elsewhere.
pub fn Festival.strays(self, id: ZoneId) -> List<Text> {
  var wearers = @left_behind.map(entry => (entry.whose, entry.zones))
  for _, crew in @crews {
    if not crew.zones.has(id) { wearers.push((crew.details.name, crew.worn else [])) }
  }

  name = @grounds.zones[id].name
  wearers
    .filter(((_, zones)) => zones.any(zone => zone.id == id or read_alike(zone.name, name)))
    .map(((whose, _)) => whose)
}
