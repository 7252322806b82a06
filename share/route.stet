// What a route is, which routes a crew may take, and what wristband each one needs. This says
// nothing about how to find one, so that it can judge what the planner finds.
part route_proof

import ./grounds { GateId, Grounds, ZoneId }
import ./jobs { added_score, is_needed, PlannedJob }

// A crew goes from `start` to `work` and back. The zones in `barred` are off limits to it alone.
pub data Job { start: ZoneId, work: ZoneId, barred: List<ZoneId> = [] }

// One passage through a gate.
pub data Step { gate: GateId, from: ZoneId, to: ZoneId }

pub data Route { start: ZoneId, way_in: List<Step>, way_out: List<Step> }

pub fn may_enter(grounds: Grounds, job: Job, id: ZoneId) -> Bool {
  grounds.zones.get(id) is some(zone) and not zone.is_off_limits and not job.barred.has(id)
}

pub fn may_take(grounds: Grounds, job: Job, step: Step) -> Bool {
  gate = grounds.gates.get(step.gate) else return false
  is_forward = step.from == gate.from and step.to == gate.to
  is_backward = step.from == gate.to and step.to == gate.from
  not gate.is_closed
    and (is_forward or (is_backward and not gate.is_one_way))
    and may_enter(grounds, job, step.from)
    and may_enter(grounds, job, step.to)
}

// Whether the steps lead from one zone to the other, each beginning where the last one ended.
pub fn leads(steps: [Step], from: ZoneId, to: ZoneId) -> Bool {
  if steps.is_empty() { return from == to }
  steps[0].from == from
    and steps[steps.size - 1].to == to
    and every i in 1..steps.size { steps[i].from == steps[i - 1].to }
}

// Whether this route takes the crew to its job and back, by steps that it may take.
pub fn Route.is_allowed(self, grounds: Grounds, job: Job) -> Bool {
  // An allowed route never goes through a closed gate, or the wrong way through a one-way gate.
  claim if result {
    every step in @way_in + @way_out {
      grounds.gates.get(step.gate) is some(gate)
        and not gate.is_closed
        and (not gate.is_one_way or (step.from == gate.from and step.to == gate.to))
    }
  }

  // Nor does it put a zone on a wristband that's off limits to that crew.
  claim if result {
    every id: ZoneId {
      if @visits(id) {
        grounds.zones.get(id)?.is_off_limits == false and not job.barred.has(id)
      }
    }
  }

  @start == job.start
    and may_enter(grounds, job, job.start)
    and leads(@way_in, job.start, job.work)
    and leads(@way_out, job.work, job.start)
    and @way_in.all(step => may_take(grounds, job, step))
    and @way_out.all(step => may_take(grounds, job, step))
}

pub fn Route.uses_gate(self, id: GateId) -> Bool {
  @way_in.any(step => step.gate == id) or @way_out.any(step => step.gate == id)
}

pub spec fn Route.visits(self, zone: ZoneId) -> Bool {
  zone == @start or (any step in @way_in + @way_out { step.to == zone })
}

// Nobody is stopped on the way: a wristband has the job's own zones, and both sides of each gate.
pub proof fn nobody_is_stopped(route: Route, grounds: Grounds, job: Job) {
  require route.is_allowed(grounds, job)
  claim route.visits(job.start) and route.visits(job.work)
  claim every step in route.way_in + route.way_out {
    grounds.gates.get(step.gate) is some(gate) and route.visits(gate.from) and route.visits(gate.to)
  }
}

// The zones that the route needs, in the order that the crew first comes to them.
pub fn Route.wristband(self) -> List<ZoneId> {
  claim every zone: ZoneId { result.has(zone) == @visits(zone) }
  claim every i in 0..result.size {
    every j in 0..i { result[i] != result[j] }
  }

  var zones: List<ZoneId> = [@start]
  for step in @way_in + @way_out {
    if not zones.has(step.to) { zones.push(step.to) }
  }

  zones
}
