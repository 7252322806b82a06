// Who may see what. Queries and mutations get their rows from these functions, and don't test the
// user themselves. Only an organizer's call is given a `Staff`.
import calls
import server/backend { Staff }
import server/private_rows { Private }
import ./crew { Crew, CrewId }
import ./grounds { Gate, GateId, Grounds, Zone, ZoneId }
import ./state { State }

// ## Organizers see everything

pub fn grounds(db: State, _: Staff) -> Grounds { db.grounds() }

pub fn zone(db: State, _: Staff, id: ZoneId) -> Zone {
  db.zones.get(id) else fail calls.not_found("That zone has been deleted.")
}

pub fn gate(db: State, _: Staff, id: GateId) -> Gate {
  db.gates.get(id) else fail calls.not_found("That gate has been deleted.")
}

pub fn crew(db: State, staff: Staff, id: Str) -> Crew {
  stored = db.crews.get(id) else fail calls.not_found("That crew has been deleted.")
  read_as_organizer(stored, staff)
}

pub fn crews(db: State, staff: Staff) -> Map<CrewId, Crew> {
  Map.of(db.crews.all().to_list(), ((id, stored)) => (id, read_as_organizer(stored, staff)))
}

pub fn read_as_organizer(stored: Private<Crew>, _: Staff) -> Crew {
  stored.read(private_rows.read_as(stored.owner)) else panic("that's its owner")
}
