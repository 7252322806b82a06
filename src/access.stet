// Who may see what. Queries and mutations get their rows from these functions, and don't test the
// user themselves. Only an organizer's call is given a `Staff`.
import calls
import server/backend { Staff, User }
import server/private_rows { Private }
import ../share/grounds { Gate, GateId, Grounds, Zone, ZoneId }
import ../share/jobs { is_needed, use_gate }
import ./crew { Crew, CrewId }
import ./state { State }

// ## Organizers see everything

pub fn grounds(db: State, _: Staff) -> Grounds { db.grounds() }

pub fn zone(db: State, _: Staff, id: ZoneId) -> Zone {
  db.zones.get(id) else fail calls.not_found("That zone has been deleted.")
}

pub fn gate(db: State, _: Staff, id: GateId) -> Gate {
  db.gates.get(id) else fail calls.not_found("That gate has been deleted.")
}

pub fn crew(db: State, staff: Staff, id: Str) -> Crew {
  stored = db.crews.get(id) else fail calls.not_found("That crew has been deleted.")
  read_as_organizer(stored, staff)
}

pub fn crews(db: State, staff: Staff) -> Map<CrewId, Crew> {
  claim every id: CrewId { result.get(id) == db.crew(id) }

  Map.of(db.crews.all().to_list(), ((id, stored)) => (id, read_as_organizer(stored, staff)))
}

pub fn read_as_organizer<T: Copy + Owned>(stored: Private<T>, _: Staff) -> T {
  stored.read(private_rows.read_as(stored.owner)) else panic("that's its owner")
}

// ## A crew member sees only their own crew

pub fn own_crew(db: State, user: User) -> (CrewId, Crew)? {
  claim if result is some((id, crew)) {
    db.memberships.row(user.id) == id and db.crews.row(id) == Private(id, crew)
  }

  id = try db.memberships.get(user.id)
  stored = try db.crews.get(id)
  (id, try stored.read(private_rows.read_as(id)))
}

// The rest of the site would show a crew the ways into places that it has no business in.
pub fn grounds_known_to(db: State, crew: Crew) -> Grounds {
  claim every id, _ in result.zones {
    id == crew.start or crew.works_in(id) or is_needed(crew.jobs, id)
  }

  claim every id, _ in result.gates { use_gate(crew.jobs, id) }
  claim every id: ZoneId {
    if is_needed(crew.jobs, id) { result.zones.get(id) == db.zones.row(id) }
  }

  claim every id: GateId {
    if use_gate(crew.jobs, id) { result.gates.get(id) == db.gates.row(id) }
  }

  var known = db.grounds()
  wristband = crew.wristband()
  known.zones.retain((id, _) => id == crew.start or crew.works_in(id) or wristband.has(id))
  known.gates.retain((id, _) => use_gate(crew.jobs, id))
  known
}
