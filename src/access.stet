// Who may see what. Queries and mutations get their rows from these functions, and don't test the
// user themselves. Only an organizer's call is given a `Staff`.
import server/backend { Staff }
import ./grounds { Zone, ZoneId }
import ./state { State }

pub fn zones(db: State, _: Staff) -> Map<ZoneId, Zone> { db.zones.all().to_map() }
