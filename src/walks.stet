// Getting from one zone to another by the fewest gates, or finding that it can't be done.
import ../share/grounds { Grounds, ZoneId }
import ../share/route { Job, leads, may_take, Step }

// Every step that this crew may take.
pub fn open_steps(grounds: Grounds, job: Job) -> List<Step> {
  claim every step: Step { result.has(step) == may_take(grounds, job, step) }

  var steps = List<Step>()
  for id, gate in grounds.gates {
    invariant every step: Step {
      steps.has(step) == (may_take(grounds, job, step) and not _rest.has(step.gate))
    }

    forward = Step { gate: id, from: gate.from, to: gate.to }
    backward = Step { gate: id, from: gate.to, to: gate.from }
    if may_take(grounds, job, forward) { steps.push(forward) }
    if may_take(grounds, job, backward) { steps.push(backward) }
  }

  steps
}

// Whether `walk` gets from one zone to the other by these steps alone.
pub spec fn is_walk(walk: [Step], steps: [Step], from: ZoneId, to: ZoneId) -> Bool {
  leads(walk, from, to) and every step in walk { steps.has(step) }
}

// Of walks that are equally short, this takes the earlier steps. So closing a gate that a walk
// doesn't use never changes it.
pub fn shortest_walk(steps: [Step], from: ZoneId, to: ZoneId) -> List<Step>? {
  claim if result is some(walk) { is_walk(walk, steps, from, to) }
  claim if result is none {
    every walk: List<Step> { not is_walk(walk, steps, from, to) }
  }

  var walks = Map<ZoneId, List<Step>>()
  walks[from] = []
  while not walks.has(to) {
    invariant walks.has(from) and every zone, walk in walks { is_walk(walk, steps, from, zone) }

    onward = steps.filter(step => walks.has(step.from) and not walks.has(step.to))
    if onward.is_empty() {
      prove every walk: List<Step> { not is_walk(walk, steps, from, to) } by {
        stays_inside(walk, steps, from, to, walks)
      }

      return none
    }

    for step in onward {
      if walks.get(step.from) is some(walk) and not walks.has(step.to) {
        walks[step.to] = walk + [step]
      }
    }
  }

  walks.get(to)
}

// If no step leaves the zones that have been reached, then no walk does.
proof fn stays_inside(
  walk: [Step],
  steps: [Step],
  from: ZoneId,
  to: ZoneId,
  reached: Map<ZoneId, List<Step>>,
) {
  require reached.has(from)
  require every step in steps { not reached.has(step.from) or reached.has(step.to) }
  claim if is_walk(walk, steps, from, to) { reached.has(to) }

  if walk.last() is some(last) {
    stays_inside(walk[..walk.size - 1], steps, from, last.from, reached)
  }
}
