// Why floor.stet's floor, which is about numbered nodes and their weights, is one for routes and
// their scores too.
part of planner

spec fn node(grounds: Grounds, id: ZoneId) -> Int { grounds.zones.keys().find(id) else 0 }

// What it would add to the score to go through this zone.
spec fn score_of(grounds: Grounds, earlier: [PlannedJob], id: ZoneId) -> Int {
  if is_needed(earlier, id) { 0 } else { grounds.zones.get(id)?.score else 0 }
}

// Whether the network has a node for each zone, and an edge for each step that the crew may take.
spec fn mirrors(network: Network, grounds: Grounds, job: Job, earlier: [PlannedJob]) -> Bool {
  ids = grounds.zones.keys()
  network.weights.size == ids.size
    and (every i in 0..ids.size {
      network.weights[i] <= score_of(grounds, earlier, ids[i]) * one_point + most_for_ties
    })
    and every step: Step {
      if may_take(grounds, job, step) {
        network.edges.has((node(grounds, step.from), node(grounds, step.to)))
      }
    }
}

// The nodes of a walk, with its loops cut out.
spec fn path_of(grounds: Grounds, from: ZoneId, walk: [Step]) -> [Int] {
  last = walk.last() else return [node(grounds, from)]
  (path, next) = (path_of(grounds, from, walk[..walk.size - 1]), node(grounds, last.to))
  if path.find(next) is some(at) { path[..at + 1] } else { path + [next] }
}

proof fn walk_has_path(
  network: Network,
  grounds: Grounds,
  job: Job,
  earlier: [PlannedJob],
  route: Route,
  from: ZoneId,
  to: ZoneId,
  walk: [Step],
) {
  require mirrors(network, grounds, job, earlier) and grounds.zones.has(from) and route.visits(from)
  require leads(walk, from, to)
  require every step in walk { may_take(grounds, job, step) and route.visits(step.to) }
  claim network.has_path(path_of(grounds, from, walk), node(grounds, from), node(grounds, to))
  claim every n in path_of(grounds, from, walk) { route.visits(grounds.zones.keys()[n]) }

  if walk.last() is some(last) {
    walk_has_path(network, grounds, job, earlier, route, from, last.from, walk[..walk.size - 1])
  }
}

// Enough money for any zone that the route visits, however a tie would be broken.
spec fn money_for(grounds: Grounds, earlier: [PlannedJob], route: Route, id: ZoneId) -> Int {
  (if route.visits(id) { score_of(grounds, earlier, id) } else { 0 }) * one_point + most_for_ties
}

proof fn purse_adds_up(grounds: Grounds, earlier: [PlannedJob], route: Route, ids: [ZoneId]) {
  claim ids.map(id => money_for(grounds, earlier, route, id)).sum()
    == ids.sum(id => if route.visits(id) { score_of(grounds, earlier, id) } else { 0 }) * one_point
      + ids.size * most_for_ties

  if ids.size > 0 { purse_adds_up(grounds, earlier, route, ids[..ids.size - 1]) }
}

proof fn no_route_scores_less(
  grounds: Grounds,
  job: Job,
  earlier: [PlannedJob],
  network: Network,
  evidence: Evidence,
  route: Route,
) {
  (start, work) = (node(grounds, job.start), node(grounds, job.work))

  require grounds.zones.size <= max_zones and mirrors(network, grounds, job, earlier)
  require evidence.is_sound(network, start) and route.is_allowed(grounds, job)

  claim 0 <= work < network.weights.size
  claim (evidence.walkers[work][work] + network.weights[work]) / one_point
    <= added_score(route, earlier, grounds)

  walk_has_path(network, grounds, job, earlier, route, job.start, job.work, route.way_in)
  walk_has_path(network, grounds, job, earlier, route, job.work, job.start, route.way_out)
  trip = floor.Trip {
    way_in: path_of(grounds, job.start, route.way_in),
    way_out: path_of(grounds, job.work, route.way_out),
  }

  purse = grounds.zones.keys().map(id => money_for(grounds, earlier, route, id))
  floor.no_trip_is_lighter(network, evidence, start, work, trip, purse)
  purse_adds_up(grounds, earlier, route, grounds.zones.keys())
}
