// What an organizer might want to know before choosing a gate: which ones crews can't do without,
// and which would help a crew that's cut off.
import server/backend { Staff }
import ./access
import ./closures { Barrier, switched }
import ./crew { Crew, CrewId }
import ./grounds { GateId, Grounds }
import ./planner
import ./state { State }
import ./walks { open_steps, shortest_walk }

// A gate that these crews can't do without.
pub data Lifeline { gate: GateId, crews: List<Text> }

// For every gate at once, who would be cut off if it closed. That's far quicker than a forecast of
// each, since it plans no new routes.
export query lifelines(staff: Staff, db: State) -> List<Lifeline> {
  grounds = access.grounds(db, staff)
  var needed_by = Map<GateId, List<Text>>()
  for _, crew in access.crews(db, staff) {
    for id in vital_gates(grounds, crew) { needed_by.get_or_insert(id, []).push(crew.name) }
  }

  needed_by.map((gate, crews) => Lifeline { gate, crews })
}

fn vital_gates(grounds: Grounds, crew: Crew) -> Set<GateId> {
  :routed(route) = crew.plan else return Set()
  (steps, job) = (open_steps(grounds, crew.job), crew.job)
  var vital = Set<GateId>()
  for (way, from, to) in [
    (route.way_in, job.start, job.work),
    (route.way_out, job.work, job.start),
  ] {
    for used in way {
      others = steps.filter(step => step.gate != used.gate)
      if shortest_walk(others, from, to) is none { vital.add(used.gate) }
    }
  }

  vital
}

pub data Remedy { barrier: Barrier, name: Text }

// Each closed gate or off-limits zone that would, by opening alone, give this crew a route again.
export query remedies(staff: Staff, db: State, crew_id: CrewId) -> List<Remedy> {
  (grounds, crew) = (access.grounds(db, staff), access.crew(db, staff, crew_id))
  if crew.plan is :routed(_) { return [] }

  shut_barriers(grounds).filter(remedy => {
    switched(grounds, remedy.barrier) is some(opened) and planner.obstacle(opened, crew.job) is none
  })
}

fn shut_barriers(grounds: Grounds) -> List<Remedy> {
  var shut = List<Remedy>()
  for id, gate in grounds.gates {
    if gate.is_closed { shut.push(Remedy { barrier: :gate(id), name: gate.name }) }
  }

  for id, zone in grounds.zones {
    if zone.is_off_limits { shut.push(Remedy { barrier: :zone(id), name: zone.name }) }
  }

  shut
}
