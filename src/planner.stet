// Finds the route for one of a crew's jobs, or why it has none.
part planner_proof

import ../share/grounds { Grounds, max_zones, Score, ZoneId }
import ../share/jobs {
  added_score, is_needed, needed_zones, Obstacle, Plan, PlannedJob, score_added_by,
}
import ../share/route { Job, leads, may_enter, may_take, Route, Step }
import ./floor { Evidence, Network, Weight }
import ./round_trip
import ./walks { is_walk, open_steps, shortest_walk }

// Zones to stay with when two routes have the same score, since changing a wristband means sending
// a whole crew to the desk.
pub data Familiar { on_wristband: List<ZoneId> = [], on_last_route: List<ZoneId> = [] }

pub fn plan(
  grounds: Grounds,
  job: Job,
  familiar: Familiar = Familiar {},
  earlier: [PlannedJob] = [],
) -> Plan {
  claim result.is_best(grounds, job, earlier)

  // A job that can be done inside the earlier ones' zones adds nothing, so it needs no search.
  steps = open_steps(grounds, job)
  if may_enter(grounds, job, job.start)
      and route_inside(needed_zones(earlier), steps, job) is some(free)
      and score_added_by(free, earlier, grounds) == 0 {
    return :routed(free)
  }

  if obstacle(grounds, job) is some(found) { return :cut_off(found) }

  Choice { zones, least_score } = choose_zones(grounds, job, steps, familiar, earlier)
  route = route_inside(zones, steps, job) else panic("those zones hold a way in and a way out")
  if score_added_by(route, earlier, grounds) > least_score {
    panic("the search missed a route with a lower score")
  }

  :routed(route)
}

// Each way takes the fewest gates that it can without leaving these zones.
fn route_inside(zones: [ZoneId], steps: [Step], job: Job) -> Route? {
  claim if result is some(route) {
    route.start == job.start
      and is_walk(route.way_in, steps, job.start, job.work)
      and is_walk(route.way_out, steps, job.work, job.start)
  }

  if not zones.has(job.work) { return none }
  inside = steps.filter(step => zones.has(step.to))
  Route {
    start: job.start,
    way_in: try shortest_walk(inside, job.start, job.work),
    way_out: try shortest_walk(inside, job.work, job.start),
  }
}

// Why the crew can't get to its job and back, or none if it can.
pub fn obstacle(grounds: Grounds, job: Job) -> Obstacle? {
  if not may_enter(grounds, job, job.start) { return :start_off_limits }
  if not may_enter(grounds, job, job.work) { return :work_off_limits }

  steps = open_steps(grounds, job)
  if shortest_walk(steps, job.start, job.work) is none { return :no_way_in }
  if shortest_walk(steps, job.work, job.start) is none { return :no_way_out }
  none
}

// The zones that the search chose, with those of the earlier jobs, and a score that any route has
// to add.
data Choice { zones: List<ZoneId>, least_score: Int }

fn choose_zones(
  grounds: Grounds,
  job: Job,
  steps: [Step],
  familiar: Familiar,
  earlier: [PlannedJob],
) -> Choice {
  require grounds.zones.size <= max_zones
  proved require every step: Step { steps.has(step) == may_take(grounds, job, step) }
  claim every other: Route {
    if other.is_allowed(grounds, job) { result.least_score <= added_score(other, earlier, grounds) }
  }

  ids = grounds.zones.keys()
  (start, work) = (node_of(ids, job.start), node_of(ids, job.work))
  network = network_of(grounds, job, steps, familiar, earlier)
  found = round_trip.lightest(network, start, work) else panic("there's a way in and a way out")
  if not found.evidence.is_sound(network, start) { panic("the search's evidence doesn't hold") }
  least_score = found.evidence.floor(network, work) / one_point

  prove every other: Route {
    if other.is_allowed(grounds, job) { least_score <= added_score(other, earlier, grounds) }
  } by {
    no_route_scores_less(grounds, job, earlier, network, found.evidence, other)
  }

  needed = needed_zones(earlier)
  Choice {
    zones: ids.filter(id => needed.has(id) or found.nodes.has(node_of(ids, id))),
    least_score,
  }
}

fn network_of(
  grounds: Grounds,
  job: Job,
  steps: [Step],
  familiar: Familiar,
  earlier: [PlannedJob],
) -> Network {
  proved require every step: Step { steps.has(step) == may_take(grounds, job, step) }
  claim mirrors(result, grounds, job, earlier)

  (ids, needed) = (grounds.zones.keys(), needed_zones(earlier))
  var network = Network { weights: [], edges: [] }
  for id in ids {
    // A zone that's on the wristband anyhow costs nothing, and breaks no tie.
    network.weights.push(
      if needed.has(id) { 0 } else { weight(id, grounds.zone(id).score, familiar) }
    )
  }

  for step in steps {
    network.edges.push((node_of(ids, step.from), node_of(ids, step.to)))
  }

  network
}

fn node_of(ids: [ZoneId], id: ZoneId) -> Int { ids.find(id) else panic("the zone exists") }

// There are fewer zones than this, so no sum of one digit of their weights carries into the next.
const base = 64
const one_point = base * base * base
const most_for_ties = base * base + base + 1

// The digits go by importance: the score, then the two kinds of familiar zone, and last a 1, which
// leaves out any zone that isn't needed, even if it scores 0.
fn weight(id: ZoneId, score: Score, familiar: Familiar) -> Weight {
  claim result <= score * one_point + most_for_ties

  new_to_wristband = if familiar.on_wristband.is_empty() or familiar.on_wristband.has(id) {
    0
  } else {
    1
  }

  new_to_route = if familiar.on_last_route.has(id) { 0 } else { 1 }
  Weight(((score * base + new_to_wristband) * base + new_to_route) * base + 1)
}
