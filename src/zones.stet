// Adding, editing, moving and deleting zones. closures.stet puts them off limits.
import calls { Edit, Seen }
import server/backend { Staff, Tx }
import ../share/grounds { Grounds, max_zones, Name, Score, Spot, Zone, ZoneId }
import ../share/map_size { map_height, map_width }
import ./access
import ./activity
import ./crew { Crew, CrewId }
import ./names { unique_name }
import ./printed_bands { band_status }
import ./rerouting
import ./state { needs_no_new_plans, State }

pub data ZoneDetails { name: Name, score: Score }

export mutation add(staff: Staff, edit db: State, edit tx: Tx, details: ZoneDetails) -> ZoneId {
  claim if succeeds and (old db).is_valid() { db.is_valid() }

  grounds = access.grounds(db, staff)
  zones = grounds.zones
  if zones.size >= max_zones {
    fail calls.invalid("A festival can have up to {max_zones} zones.")
  }

  name = unique_name(details.name, zones.map((_, zone) => zone.name), "zone")
  id = db.new_id()
  db.zones.insert(id, Zone { name, score: details.score, spot: roomiest_spot(zones.values()) })
  prove if (old db).is_valid() { db.is_valid() } by { needs_no_new_plans(old db, grounds, db) }
  activity.record(edit db, edit tx, "added the zone {name}, which scores {details.score}")
  id
}

// How many crews have a current wristband that this name would make them swap.
export query swaps_if_renamed(staff: Staff, db: State, id: ZoneId, name: Name?) -> Int {
  before = access.grounds(db, staff)
  (some(zone), some(typed)) = (before.zones.get(id), name) else return 0
  var after = copy before
  after.zones[id] = Zone { ..zone, name: typed }
  access.crews(db, staff).count((_, crew) => {
    band_status(crew, before) is :current and band_status(crew, after) is not :current
  })
}

export mutation update(
  staff: Staff,
  edit db: State,
  edit tx: Tx,
  id: ZoneId,
  change: Edit<ZoneDetails>,
) -> ZoneDetails {
  (saved, grounds) = (access.zone(db, staff, id), access.grounds(db, staff))
  details = change.over(details_of(saved))
  others = grounds.zones.keys().filter(other => other != id).map(other => grounds.zone(other).name)
  name = unique_name(details.name, others, "zone", saved: saved.name)
  zone = Zone { ..saved, name, score: details.score }
  db.zones.put(id, zone)
  effects = rerouting.replan_all(edit db, tx, staff)
  activity.record(
    edit db,
    edit tx,
    "edited the zone {zone.name}, which scores {zone.score}",
    effects,
  )
  details_of(zone)
}

export mutation move(staff: Staff, edit db: State, id: ZoneId, spot: Spot) {
  zone = access.zone(db, staff, id)
  db.zones.put(id, Zone { ..zone, spot })
}

// Only a zone with no gates and no jobs can go, so this never changes a route.
export mutation delete(
  staff: Staff,
  edit db: State,
  edit tx: Tx,
  id: ZoneId,
  seen: Seen<ZoneDetails>,
) {
  claim if succeeds and (old db).is_valid() { db.is_valid() }

  zone = access.zone(db, staff, id)
  seen.check_unchanged(details_of(zone))
  grounds = access.grounds(db, staff)
  gates = grounds.gates.values().filter(gate => gate.from == id or gate.to == id)
  if not gates.is_empty() {
    fail calls.invalid(
      "Delete this zone's gates first: {gates.map(gate => Text(gate.name)).join(", ")}."
    )
  }

  free_of_crews(edit db, staff, id)
  db.zones.remove(id)
  prove if (old db).is_valid() { db.is_valid() } by { needs_no_new_plans(old db, grounds, db) }
  activity.record(edit db, edit tx, "deleted the zone {zone.name}")
}

// Lifts the crews' bars on a zone, and fails if one of them starts or works there.
fn free_of_crews(edit db: State, staff: Staff, id: ZoneId) {
  claim if succeeds and (old db).jobs_have_zones() {
    every crew_id: CrewId { is_freed(old db, db, crew_id, id) }
  }

  crews = access.crews(db, staff)
  for crew_id, crew in crews {
    invariant every other: CrewId {
      if _rest.has(other) { identical(db.crews.row(other), (old db).crews.row(other)) }
    }

    invariant if (old db).jobs_have_zones() {
      every other: CrewId { _rest.has(other) or is_freed(old db, db, other, id) }
    }

    if crew.start == id or crew.works_in(id) {
      fail calls.invalid("{crew.name} starts or works here. Move that crew first.")
    }

    if crew.barred.has(id) { db.put_crew(crew_id, without_bar(crew, id)) }
  }
}

spec fn is_freed(before: State, after: State, id: CrewId, zone_id: ZoneId) -> Bool {
  require id.size <= Size.max_items()

  was = before.crew(id) else return after.crew(id) is none
  after.crew(id) is some(now)
    and after.crews.row(id)?.owner == id
    and is_same_but_for(now, was, zone_id)
    and was.start != zone_id
    and not was.works_in(zone_id)
}

spec fn is_same_but_for(now: Crew, was: Crew, zone_id: ZoneId) -> Bool {
  now.jobs == was.jobs
    and now.start == was.start
    and every id: ZoneId { id == zone_id or now.barred.has(id) == was.barred.has(id) }
}

fn without_bar(take crew: Crew, zone_id: ZoneId) -> Crew {
  claim is_same_but_for(result, old crew, zone_id)

  crew.barred.retain(id => id != zone_id)
  crew
}

// A form offers only zones that exist, but it may have been open for a while.
pub fn check_zone_exists(grounds: Grounds, id: ZoneId, field: Str = "zone") {
  if not grounds.zones.has(id) {
    fail calls.invalid("That zone has been deleted.", field: field)
  }
}

fn details_of(zone: Zone) -> ZoneDetails { ZoneDetails { name: zone.name, score: zone.score } }

// The place on a grid that's farthest from any zone. The grid has room for `max_zones`.
fn roomiest_spot(zones: [Zone]) -> Spot {
  (columns, rows) = (7, 9)
  grid = List.filled_by(columns * rows, cell => Spot {
    x: map_width * (2 * (cell % columns) + 1) / (2 * columns),
    y: map_height * (2 * (cell / columns) + 1) / (2 * rows),
  })

  grid.max_by(spot => zones.map(zone => squared_distance(spot, zone.spot)).min() else 0)
    else panic("the grid isn't empty")
}

fn squared_distance(a: Spot, b: Spot) -> Int { (a.x - b.x).pow(2) + (a.y - b.y).pow(2) }
