// What organizers do to zones.
import calls
import server/backend { Staff }
import ./grounds { max_zones, Name, Score, Spot, Zone, ZoneId }
import ../share/map_size { map_height, map_width }
import ./access
import ./entries { unique_name }
import ./state { State }

pub data ZoneDetails { name: Name, score: Score }

export mutation add(staff: Staff, edit db: State, details: ZoneDetails) -> ZoneId {
  zones = access.grounds(db, staff).zones
  if zones.size >= max_zones {
    fail calls.invalid("A festival can have up to {max_zones} zones.")
  }

  name = unique_name(details.name, zones.map((_, zone) => zone.name), "zone")
  id = db.new_id()
  db.zones.insert(id, Zone { name, score: details.score, spot: roomiest_spot(zones.values()) })
  id
}

// The place on a grid that's farthest from any zone. The grid has room for `max_zones`.
fn roomiest_spot(zones: [Zone]) -> Spot {
  (columns, rows) = (7, 9)
  grid = List.filled_by(columns * rows, cell => Spot {
    x: map_width * (2 * (cell % columns) + 1) / (2 * columns),
    y: map_height * (2 * (cell / columns) + 1) / (2 * rows),
  })

  grid.max_by(spot => zones.map(zone => squared_distance(spot, zone.spot)).min() else 0)
    else panic("the grid isn't empty")
}

fn squared_distance(a: Spot, b: Spot) -> Int { (a.x - b.x).pow(2) + (a.y - b.y).pow(2) }
