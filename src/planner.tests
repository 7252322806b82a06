import random
import ../share/grounds { Gate, Zone }
import ../share/route { grounds_of, one_way, two_way }
import ./slow_model { expect_best, History }

fn zones_for(grounds: Grounds, job: Job, familiar: Familiar = Familiar {}) -> List<ZoneId>? {
  :routed(route) = plan(grounds, job, familiar) else return none
  route.wristband().sorted()
}

test "a long way through dull zones beats a short one through a sensitive zone" {
  gates = [two_way(0, 1), two_way(1, 4), two_way(0, 2), two_way(2, 3), two_way(3, 4)]
  expect zones_for(grounds_of([0, 5, 2, 2, 1], gates), Job { start: 0, work: 4 })
    == some([0, 2, 3, 4])
}

// The cheapest way in is by 1, and the cheapest way out is by 2. Going by 3 both ways costs 4,
// not 6.
test "a zone that serves both ways is only paid for once" {
  gates = [one_way(0, 1), one_way(1, 4), one_way(4, 2), one_way(2, 0), two_way(0, 3), two_way(3, 4)]
  expect zones_for(grounds_of([0, 3, 3, 4, 0], gates), Job { start: 0, work: 4 }) == some([0, 3, 4])
}

// Both ways can go 2, 3, 4 for 9, where the direct ways by 5 and 6 cost 10.
test "the way in and the way out can share a one-way stretch" {
  shared = [
    one_way(0, 2), one_way(1, 2), one_way(2, 3), one_way(3, 4), one_way(4, 0), one_way(4, 1),
  ]
  direct = [one_way(0, 5), one_way(5, 1), one_way(1, 6), one_way(6, 0)]
  grounds = grounds_of([0, 0, 3, 3, 3, 5, 5], shared[..] + direct)
  expect zones_for(grounds, Job { start: 0, work: 1 }) == some([0, 1, 2, 3, 4])
}

test "a crew that works where it starts needs one zone and no gate" {
  expect plan(grounds_of([3, 0], [two_way(0, 1)]), Job { start: 0, work: 0 })
    == :routed(Route { start: 0, way_in: [], way_out: [] })
}

test "a crew that's cut off is told why" {
  grounds = grounds_of([0, 0, 0], [one_way(0, 1), two_way(1, 2)])
  expect plan(grounds, Job { start: 0, work: 2 }) == :cut_off(:no_way_out)
  expect plan(grounds, Job { start: 2, work: 0 }) == :cut_off(:no_way_in)
  expect plan(grounds, Job { start: 1, work: 2, barred: [1] }) == :cut_off(:start_off_limits)
  expect plan(grounds, Job { start: 1, work: 2, barred: [2] }) == :cut_off(:work_off_limits)
}

test "a tie goes to the wristband that the crew has, and then to its last route" {
  gates = [two_way(0, 1), two_way(1, 3), two_way(0, 2), two_way(2, 3)]
  (tied, job) = (grounds_of([0, 2, 2, 0], gates), Job { start: 0, work: 3 })
  (usual, other) = each((1, 2), (2, 1))
  expect zones_for(tied, job, Familiar { on_last_route: [usual] }) == some([0, usual, 3])

  familiar = Familiar { on_wristband: [usual], on_last_route: [other] }
  expect zones_for(tied, job, familiar) == some([0, usual, 3])

  // Habit never outweighs a single point.
  expect zones_for(grounds_of([0, 2, 1, 0], gates), job, familiar) == some([0, 2, 3])
}

test "a crew with no wristband yet keeps its route, even if one as cheap has fewer zones" {
  gates = [two_way(0, 1), two_way(1, 2), two_way(2, 4), two_way(0, 3), two_way(3, 4)]
  (tied, job) = (grounds_of([0, 1, 1, 2, 0], gates), Job { start: 0, work: 4 })
  expect zones_for(tied, job) == some([0, 3, 4])
  expect zones_for(tied, job, Familiar { on_last_route: [0, 1, 2, 4] }) == some([0, 1, 2, 4])
}

// Zone 3 is reached by 1 for 3 points, or by 2 for 5.
test "a job goes through a dearer zone if an earlier job needs it anyhow" {
  grounds = grounds_of([0, 3, 5, 1], [two_way(0, 1), two_way(1, 3), two_way(0, 2), two_way(2, 3)])
  job = Job { start: 0, work: 3 }
  expect zones_for(grounds, job) == some([0, 1, 3])

  reachable = PlannedJob { work: 2, plan: plan(grounds, Job { start: 0, work: 2 }) }
  :routed(route) = plan(grounds, job, earlier: [reachable]) else panic("there's a way")
  expect route.wristband() == [0, 2, 3] and score_added_by(route, [reachable], grounds) == 1

  unreachable = PlannedJob { work: 2, plan: :cut_off(:no_way_in) }
  expect plan(grounds, job, earlier: [unreachable]) == plan(grounds, job)
}

// ## Against the slow model

// Most gates are one-way, since that's where the search could go wrong.
pub fn random_festival(seed: u64, most_zones: Int = 9) -> (Grounds, Job) {
  var rng = random.new(seed), grounds = Grounds {}
  size = 2 + rng.below(most_zones - 1)
  for id in 0..size {
    grounds.zones[id] = Zone {
      name: "Zone",
      score: rng.below(11),
      is_off_limits: rng.below(20) == 0,
    }
  }

  for id in 0..size * 2 + rng.below(size) {
    from = rng.below(size)
    to = (from + 1 + rng.below(size - 1)) % size
    (is_one_way, is_closed) = (rng.below(8) > 0, rng.below(12) == 0)
    grounds.gates[id] = Gate { name: "Gate", from, to, is_one_way, is_closed }
  }

  (grounds, Job { start: rng.below(size), work: rng.below(size), barred: [rng.below(size * 4)] })
}

// A few one-way paths in and out, which cross and share stretches far more than random gates do.
pub fn tangled_festival(seed: u64) -> (Grounds, Job) {
  var rng = random.new(seed), gates = List<Gate>()
  for (start, end) in [(0, 1), (1, 0), (0, 1), (1, 0)] {
    first = 2 + rng.below(7)
    last = min(first + rng.below(4), 8)
    gates.extend([one_way(start, first), one_way(last, end)])
    for zone in first..last { gates.push(one_way(zone, zone + 1)) }
  }

  (grounds_of(List.filled_by(9, _ => Score(rng.below(11))), gates), Job { start: 0, work: 1 })
}

test "the planner finds the lowest score that any set of zones gives" (seed: u64) {
  for (grounds, job) in [random_festival(seed), tangled_festival(seed)] {
    expect_best(plan(grounds, job), grounds, job, History {})
  }
}

// Three rows of two zones lie between 0 and 1, and most score 0, so that many routes tie. A short
// cut gives some of those fewer zones than others.
pub fn tied_festival(edit rng: random.Rng) -> Grounds {
  rows: List<List<ZoneId>> = [[0], [2, 3], [4, 5], [6, 7], [1]]
  var gates: List<Gate> = [one_way(2 + rng.below(2), 6 + rng.below(2))]
  for i in 1..rows.size {
    for near in rows[i - 1] {
      for far in rows[i] {
        gates.push(match rng.below(6) {
          0 => one_way(near, far)
          1 => one_way(far, near)
          else => two_way(near, far)
        })
      }
    }
  }

  grounds_of(List.filled_by(8, _ => Score(rng.below(6) / 5)), gates)
}

// Zone 8 has been deleted since, and the list is sometimes empty.
pub fn some_zones(edit rng: random.Rng) -> List<ZoneId> {
  var zones = List<ZoneId>()
  if rng.below(8) == 0 { return zones }
  for id in 0..=8 {
    if rng.below(2) == 0 { zones.push(id) }
  }

  zones
}

test "ties are broken as the model does, whatever the crew wears or last walked" (seed: u64) {
  var rng = random.new(seed)
  (grounds, job) = (tied_festival(edit rng), Job { start: 0, work: 1 })
  (on_wristband, on_last_route) = (some_zones(edit rng), some_zones(edit rng))
  history = History {
    worn: if on_wristband.is_empty() { none } else { on_wristband },
    on_last_route,
  }

  expect_best(plan(grounds, job, Familiar { on_wristband, on_last_route }), grounds, job, history)
}

test "each later job adds what the model says, and breaks ties as it does" (seed: u64) {
  var rng = random.new(seed)
  for grounds in [random_festival(seed).0, tangled_festival(seed).0, tied_festival(edit rng)] {
    var job_zones = grounds.zones.keys(), earlier = List<PlannedJob>(), needed = List<ZoneId>()
    rng.shuffle(edit job_zones)
    job_zones.truncate(3)
    on_wristband = some_zones(edit rng)
    worn: List<ZoneId>? = if on_wristband.is_empty() { none } else { on_wristband }
    for work in job_zones {
      (job, on_last_route) = (Job { start: 0, work }, some_zones(edit rng))
      found = plan(grounds, job, Familiar { on_wristband, on_last_route }, earlier)
      expect_best(found, grounds, job, History { worn, on_last_route, of_earlier_jobs: needed })
      if found is :routed(route) { needed.extend(route.wristband()) }
      earlier.push(PlannedJob { work, plan: found })
    }
  }
}

// The weights pack the steps of the rule into digits, and these are the largest sums of each.
test "at the most zones, no step of the rule for ties outweighs the one before it" {
  var gates: List<Gate> = [two_way(0, 2), two_way(2, 1), two_way(0, 3), two_way(max_zones - 1, 1)]
  for id in 4..max_zones { gates.push(two_way(id - 1, id)) }
  job = Job { start: 0, work: 1 }
  short: List<ZoneId> = [0, 1, 2]
  long = List.filled_by(max_zones, id => id).filter(id => id != 2)
  tied = grounds_of(List.filled(max_zones, Score(0)), gates)
  dearer = grounds_of(List.filled_by(max_zones, id => Score(if id == 2 { 1 } else { 0 })), gates)

  used_to_short = Familiar { on_wristband: short, on_last_route: short }
  wearing_long = Familiar { on_wristband: long, on_last_route: short }
  expect zones_for(dearer, job, used_to_short) == some(long)
  expect zones_for(tied, job, wearing_long) == some(long)
  expect zones_for(tied, job, Familiar { on_last_route: long }) == some(long)
  expect zones_for(tied, job) == some(short)
}

test "closing a gate that a crew doesn't use leaves its route alone" (seed: u64) {
  (grounds, job) = random_festival(seed)
  :routed(route) = plan(grounds, job) else return
  for id, gate in grounds.gates {
    if route.uses_gate(id) { continue }
    var after = copy grounds
    after.gates[id] = Gate { ..gate, is_closed: true }
    expect plan(after, job, Familiar { on_last_route: route.wristband() }) == :routed(route)
  }
}

// These are too large for the model, but `plan` panics if its own check finds a better score.
test "the search reaches the proved floor on festivals of any size" (seed: u64) {
  (grounds, job) = random_festival(seed, most_zones: max_zones)
  familiar = Familiar { on_wristband: [0, 2, 4, 6], on_last_route: [1, 2, 3] }
  expect (plan(grounds, job, familiar) is :routed(_)) == (obstacle(grounds, job) is none)
}
