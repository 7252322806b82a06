// A slow model of the rules in NOTES.md for choosing a route. It tries every set of zones, and
// shares no code with the planner.
import ../share/grounds { Grounds, ZoneId }
import ../share/jobs { Plan, score_added_by }
import ../share/route { Job }

// The wristband that a crew wears, if it has one, the zones of this job's last route, and those of
// the jobs before it.
pub data History {
  worn: List<ZoneId>? = none,
  on_last_route: List<ZoneId> = [],
  of_earlier_jobs: List<ZoneId> = [],
}

// The fewest gates from one zone to another, staying inside `zones`.
fn distance(grounds: Grounds, zones: [ZoneId], from: ZoneId, to: ZoneId) -> Int? {
  if not zones.has(from) { return none }
  var reached = Set.of([from])
  for gates_passed in 0..zones.size {
    if reached.has(to) { return gates_passed }
    so_far = copy reached
    for _, gate in grounds.gates {
      if gate.is_closed or not zones.has(gate.from) or not zones.has(gate.to) { continue }
      if so_far.has(gate.from) { reached.add(gate.to) }
      if so_far.has(gate.to) and not gate.is_one_way { reached.add(gate.from) }
    }
  }

  none
}

// Lower is better: the score, what's added to the wristband, what's added to the last route, and
// the number of zones. Only those that the earlier jobs don't need are counted.
fn rank(grounds: Grounds, on_route: [ZoneId], history: History) -> (Int, Int, Int, Int) {
  zones = on_route.filter(id => not history.of_earlier_jobs.has(id))
  (
    zones.sum(id => Int(grounds.zones[id].score)),
    zones.count(id => history.worn is some(worn) and not worn.has(id)),
    zones.count(id => not history.on_last_route.has(id)),
    zones.size,
  )
}

// This is none if the job is unreachable.
fn best_rank(grounds: Grounds, job: Job, history: History) -> (Int, Int, Int, Int)? {
  usable = grounds.zones.keys()
    .filter(id => not grounds.zones[id].is_off_limits and not job.barred.has(id))
  var found = List<(Int, Int, Int, Int)>()
  for bits in 0..(1 << usable.size) {
    zones = usable.filter(id => ((bits >> (usable.find(id) else 0)) & 1) == 1)
    if distance(grounds, zones, job.start, job.work) is not none
        and distance(grounds, zones, job.work, job.start) is not none {
      found.push(rank(grounds, zones, history))
    }
  }

  found.min()
}

pub fn expect_best(plan: Plan, grounds: Grounds, job: Job, history: History) {
  best = best_rank(grounds, job, history)
  :routed(route) = plan else {
    expect best is none
    return
  }

  zones = route.wristband()
  expect route.is_allowed(grounds, job)
  expect best == some(rank(grounds, zones, history))
  expect score_added_by(route, [], grounds) == rank(grounds, zones, History {}).0
  inside = zones + history.of_earlier_jobs
  expect distance(grounds, inside, job.start, job.work) == some(route.way_in.size)
  expect distance(grounds, inside, job.work, job.start) == some(route.way_out.size)
}
