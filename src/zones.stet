// What organizers do to zones.
import calls
import server/backend { Staff }
import ./grounds { max_zones, Name, Score, Zone, ZoneId }
import ./access
import ./naming { unique_name }
import ./state { State }

pub data ZoneDetails { name: Name, score: Score }

pub data ListedZone { key id: ZoneId, name: Name, score: Score }

export query list(staff: Staff, db: State) -> List<ListedZone> {
  access.zones(db, staff).map((id, zone) => ListedZone { id, name: zone.name, score: zone.score })
}

export mutation add(staff: Staff, edit db: State, details: ZoneDetails) -> ZoneId {
  zones = access.zones(db, staff)
  if zones.size >= max_zones {
    fail calls.invalid("A festival can have up to {max_zones} zones.")
  }

  name = unique_name(details.name, zones.map((_, zone) => zone.name), "zone")
  id = db.new_id()
  db.zones.insert(id, Zone { name, score: details.score })
  id
}
