// What organizers do to zones.
import calls
import server/backend { Staff }
import ./grounds { max_zones, Name, Score, Zone, ZoneId }
import ./access
import ./entries { unique_name }
import ./state { State }

pub data ZoneDetails { name: Name, score: Score }

export mutation add(staff: Staff, edit db: State, details: ZoneDetails) -> ZoneId {
  zones = access.grounds(db, staff).zones
  if zones.size >= max_zones {
    fail calls.invalid("A festival can have up to {max_zones} zones.")
  }

  name = unique_name(details.name, zones.map((_, zone) => zone.name), "zone")
  id = db.new_id()
  db.zones.insert(id, Zone { name, score: details.score })
  id
}
