// What a crew member sees. This is the only export about the festival that isn't for organizers.
import server/backend { User }
import ./access
import ./festival { shown_crew, shown_gates, shown_zones, ShownCrew, ShownGate, ShownZone }
import ./state { State }

// A crew, with just the zones and gates that it needs to know of.
pub data Pass { crew: ShownCrew, zones: List<ShownZone>, gates: List<ShownGate> }

// This is none for someone who isn't in a crew.
export query mine(user: User, db: State) -> Pass? {
  (id, crew) = try access.own_crew(db, user)
  grounds = access.grounds_known_to(db, crew)
  Pass {
    crew: shown_crew(id, crew, grounds),
    zones: shown_zones(grounds),
    gates: shown_gates(grounds),
  }
}
