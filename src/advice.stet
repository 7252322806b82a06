// What an organizer might want to know before choosing a gate: which ones jobs can't do without,
// and which would help a job that's unreachable.
import server/backend { Staff }
import ../share/grounds { GateId, Grounds, ZoneId }
import ../share/jobs { Plan }
import ../share/route { Job, Step }
import ./access
import ./closures { Barrier, switched }
import ./crew { CrewId }
import ./planner
import ./state { State }
import ./walks { open_steps }

pub data CrewJob { crew_id: CrewId, work: ZoneId }

// A gate that these jobs can't do without.
pub data Lifeline { gate: GateId, jobs: List<CrewJob> }

// For every gate at once, which jobs would be lost if it closed. That's far quicker than a forecast
// of each, since it plans no new routes.
export query lifelines(staff: Staff, db: State) -> List<Lifeline> {
  grounds = access.grounds(db, staff)
  var needed_by = Map<GateId, List<CrewJob>>()
  for crew_id, crew in access.crews(db, staff) {
    for job in crew.jobs {
      for id in vital_gates(grounds, crew.job_in(job.work), job.plan) {
        needed_by.get_or_insert(id, []).push(CrewJob { crew_id, work: job.work })
      }
    }
  }

  needed_by.map((gate, jobs) => Lifeline { gate, jobs })
}

fn vital_gates(grounds: Grounds, job: Job, plan: Plan) -> Set<GateId> {
  :routed(route) = plan else return Set()
  steps = open_steps(grounds, job)
  Set.of(
    gates_with_no_way_round(route.way_in, steps) + gates_with_no_way_round(route.way_out, steps)
  )
}

// There's a way round a gate if other gates lead from some zone before it on the way to one after
// it. The way mustn't come to any zone twice, and a planned one never does.
fn gates_with_no_way_round(way: [Step], steps: [Step]) -> List<GateId> {
  var side_exits = Map<ZoneId, List<ZoneId>>()
  for step in steps {
    if way.any(used => used.gate == step.gate) { continue }
    side_exits.get_or_insert(step.from, []).push(step.to)
  }

  var reached = Set<ZoneId>(), vital = List<GateId>()
  for i, step in way {
    var to_visit: List<ZoneId> = [step.from]
    while to_visit.pop() is some(zone) {
      if reached.add(zone) and side_exits.get(zone) is some(beyond) { to_visit.extend(beyond) }
    }

    if not way[i..].any(later => reached.has(later.to)) { vital.push(step.gate) }
  }

  vital
}

// Something to open: for everyone, or a zone that's only off limits to this crew.
pub type Opening = barrier(Barrier) | bar(ZoneId)

pub data Remedy { opening: Opening, name: Text }

// Each closed gate or off-limits zone that would, by opening alone, give this job a route again.
export query remedies(staff: Staff, db: State, crew_id: CrewId, work: ZoneId) -> List<Remedy> {
  (grounds, crew) = (access.grounds(db, staff), access.crew(db, staff, crew_id))
  if not crew.works_in(work) or crew.reaches(work) { return [] }

  job = crew.job_in(work)
  all_that_is_shut(grounds, job).filter(remedy => would_help(remedy.opening, grounds, job))
}

fn would_help(opening: Opening, grounds: Grounds, job: Job) -> Bool {
  match opening {
    :barrier(barrier) =>
      switched(grounds, barrier) is some(opened) and planner.obstacle(opened, job) is none
    :bar(id) =>
      planner.obstacle(grounds, Job { ..job, barred: job.barred.filter(it => it != id) }) is none
  }
}

fn all_that_is_shut(grounds: Grounds, job: Job) -> List<Remedy> {
  var shut = List<Remedy>()
  for id, gate in grounds.gates {
    if gate.is_closed {
      shut.push(Remedy { opening: :barrier(:gate(id)), name: gate.name })
    }
  }

  for id, zone in grounds.zones {
    if zone.is_off_limits {
      shut.push(Remedy { opening: :barrier(:zone(id)), name: zone.name })
    }
  }

  for id in job.barred {
    shut.push(Remedy { opening: :bar(id), name: grounds.zone(id).name })
  }

  shut
}
