// The plans of a crew's jobs, which share one wristband. This says which zones they need together,
// what a further route adds to those, and so which plan is the best.
import ./grounds { GateId, Grounds, ZoneId }
import ./route { Job, Route }

pub type Obstacle = start_off_limits | work_off_limits | no_way_in | no_way_out

// Here `cut_off` means that this one job is unreachable, and it's saved and sent by that name.
// Everywhere else, and on the screens, it means that a crew can reach none of its jobs.
pub type Plan = routed(Route) | cut_off(Obstacle)

// Whether it's a route that the crew may take, and none adds less score to the zones of the earlier
// jobs, or else there's no route at all.
pub spec fn Plan.is_best(self, grounds: Grounds, job: Job, earlier: [PlannedJob]) -> Bool {
  opaque

  match self {
    :routed(route) => route.is_allowed(grounds, job) and every other: Route {
      if other.is_allowed(grounds, job) {
        added_score(route, earlier, grounds) <= added_score(other, earlier, grounds)
      }
    }
    :cut_off(_) => every route: Route { not route.is_allowed(grounds, job) }
  }
}

// One of a crew's jobs, with the route that was planned for it. A job is known by its zone, which
// is saved and sent as `work`.
pub data PlannedJob { key work: ZoneId, plan: Plan }

pub fn are_all_unreachable(jobs: [PlannedJob]) -> Bool { jobs.all(job => job.plan is :cut_off(_)) }

pub fn use_gate(jobs: [PlannedJob], id: GateId) -> Bool {
  jobs.any(job => job.plan is :routed(route) and route.uses_gate(id))
}

// Whether the zone is on the route of any job that's reachable.
pub spec fn is_needed(jobs: [PlannedJob], zone: ZoneId) -> Bool {
  any job in jobs { job.plan is :routed(route) and route.visits(zone) }
}

// In the order that the crew first comes to them.
pub fn needed_zones(jobs: [PlannedJob]) -> List<ZoneId> {
  claim every zone: ZoneId { result.has(zone) == is_needed(jobs, zone) }
  claim result.all_distinct(zone => zone)

  var zones = List<ZoneId>()
  for i, job in jobs {
    invariant zones.all_distinct(id => id)
    invariant every id: ZoneId { zones.has(id) == is_needed(jobs[..i], id) }

    :routed(route) = job.plan else continue
    own = route.wristband()
    for j, zone in own {
      invariant zones.all_distinct(id => id)
      invariant every id: ZoneId {
        zones.has(id) == (is_needed(jobs[..i], id) or own[..j].has(id))
      }

      if not zones.has(zone) { zones.push(zone) }
    }
  }

  zones
}

// A zone counts once, however often it's crossed, since a wristband opens it for good.
pub spec fn total_score(jobs: [PlannedJob], grounds: Grounds) -> Int {
  grounds.zones.keys()
    .sum(id => if is_needed(jobs, id) { grounds.zones.get(id)?.score else 0 } else { 0 })
}

pub fn score_of(jobs: [PlannedJob], grounds: Grounds) -> Int {
  claim result == total_score(jobs, grounds)

  needed = needed_zones(jobs)
  grounds.zones.keys().sum(id => if needed.has(id) { Int(grounds.zone(id).score) } else { 0 })
}

// What the route's zones score, without those that the earlier jobs need anyhow.
pub spec fn added_score(route: Route, earlier: [PlannedJob], grounds: Grounds) -> Int {
  claim result >= 0

  grounds.zones.keys().sum(id => {
    if route.visits(id) and not is_needed(earlier, id) {
      grounds.zones.get(id)?.score else 0
    } else {
      0
    }
  })
}

pub fn score_added_by(route: Route, earlier: [PlannedJob], grounds: Grounds) -> Int {
  claim result == added_score(route, earlier, grounds)

  (own, needed) = (route.wristband(), needed_zones(earlier))
  grounds.zones.keys()
    .sum(id => if own.has(id) and not needed.has(id) { Int(grounds.zone(id).score) } else { 0 })
}
