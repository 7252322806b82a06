// Finds a crew's route, or why it has none.
import ./grounds { Grounds, Score, ZoneId }
import ./round_trip { Network, Weight }
import ./route { Job, may_enter, Route, Step }
import ./walks { open_steps, shortest_walk }

pub type Obstacle = start_off_limits | work_off_limits | no_way_in | no_way_out
pub type Plan = routed(Route) | cut_off(Obstacle)

// Zones to stay with when two routes have the same score, since changing a wristband means sending
// a whole crew to the desk.
pub data Familiar { on_wristband: List<ZoneId> = [], on_last_route: List<ZoneId> = [] }

pub fn plan(grounds: Grounds, job: Job, familiar: Familiar = Familiar {}) -> Plan {
  claim if result is :routed(route) { route.is_allowed(grounds, job) }
  claim if result is :cut_off(_) {
    every route: Route { not route.is_allowed(grounds, job) }
  }

  if obstacle(grounds, job) is some(found) { return :cut_off(found) }

  steps = open_steps(grounds, job)
  zones = lightest_zones(grounds, job, steps, familiar)
  inside = steps.filter(step => zones.has(step.to))
  :routed(Route {
    start: job.start,
    way_in: shortest_walk(inside, job.start, job.work) else panic("those zones hold a way in"),
    way_out: shortest_walk(inside, job.work, job.start) else panic("those zones hold a way out"),
  })
}

// Why the crew can't get to its job and back, or none if it can.
pub fn obstacle(grounds: Grounds, job: Job) -> Obstacle? {
  if not may_enter(grounds, job, job.start) { return :start_off_limits }
  if not may_enter(grounds, job, job.work) { return :work_off_limits }

  steps = open_steps(grounds, job)
  if shortest_walk(steps, job.start, job.work) is none { return :no_way_in }
  if shortest_walk(steps, job.work, job.start) is none { return :no_way_out }
  none
}

fn lightest_zones(grounds: Grounds, job: Job, steps: [Step], familiar: Familiar) -> List<ZoneId> {
  ids = grounds.zones.keys()
  network = Network {
    weights: ids.map(id => weight(id, grounds.zone(id).score, familiar)),
    edges: steps.map(step => (node_of(ids, step.from), node_of(ids, step.to))),
  }

  nodes = round_trip.lightest(network, node_of(ids, job.start), node_of(ids, job.work))
    else panic("there's a way in and a way out")
  ids.filter(id => nodes.has(node_of(ids, id)))
}

fn node_of(ids: [ZoneId], id: ZoneId) -> Int { ids.find(id) else panic("the zone exists") }

// There are fewer zones than this, so no sum of one digit of their weights carries into the next.
const base = 64

claim grounds.max_zones < base

// The digits go by importance: the score, then the two kinds of familiar zone, and last a 1, which
// leaves out any zone that isn't needed, even if it scores 0.
fn weight(id: ZoneId, score: Score, familiar: Familiar) -> Weight {
  new_to_wristband = if familiar.on_wristband.is_empty() or familiar.on_wristband.has(id) {
    0
  } else {
    1
  }

  new_to_route = if familiar.on_last_route.has(id) { 0 } else { 1 }
  Weight(((score * base + new_to_wristband) * base + new_to_route) * base + 1)
}
