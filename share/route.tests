import ./grounds { Gate, Score, Zone }
import ./jobs { score_added_by }

// Zones are numbered by their place in `scores`, and gates by theirs in `gates`.
pub fn grounds_of(scores: [Score], gates: [Gate]) -> Grounds {
  var grounds = Grounds {}
  for id, score in scores { grounds.zones[id] = Zone { name: "Zone", score } }
  for id, gate in gates { grounds.gates[id] = gate }
  grounds
}

pub fn one_way(from: ZoneId, to: ZoneId) -> Gate {
  Gate { name: "Gate", from, to, is_one_way: true }
}

pub fn two_way(from: ZoneId, to: ZoneId) -> Gate { Gate { ..one_way(from, to), is_one_way: false } }

fn step(gate: GateId, from: ZoneId, to: ZoneId) -> Step { Step { gate, from, to } }

// The way in is 0, 1, 2, and the way out is 2, 3, 1, 0.
fn loop_grounds() -> Grounds {
  grounds_of([1, 2, 4, 8], [two_way(0, 1), one_way(1, 2), one_way(2, 3), two_way(1, 3)])
}

const job = Job { start: 0, work: 2 }

fn loop_route() -> Route {
  way_out: List<Step> = [step(2, 2, 3), step(3, 3, 1), step(0, 1, 0)]
  Route { start: 0, way_in: [step(0, 0, 1), step(1, 1, 2)], way_out }
}

test "a wristband has each zone of the way in and the way out, and counts it once" {
  expect loop_route().is_allowed(loop_grounds(), job)
  expect loop_route().wristband() == [0, 1, 2, 3]
  expect score_added_by(loop_route(), [], loop_grounds()) == 15
}

test "a route isn't allowed through a gate that's closed or gone" {
  var grounds = loop_grounds()
  id = each(0..4)
  grounds.gates[id] = Gate { ..grounds.gate(id), is_closed: true }
  expect not loop_route().is_allowed(grounds, job)
  _ = grounds.gates.swap_remove(id)
  expect not loop_route().is_allowed(grounds, job)
}

test "a route isn't allowed through a zone that's off limits, to everyone or to its crew" {
  var grounds = loop_grounds()
  id = each(0..4)
  expect not loop_route().is_allowed(grounds, Job { ..job, barred: [id] })
  grounds.zones[id] = Zone { ..grounds.zone(id), is_off_limits: true }
  expect not loop_route().is_allowed(grounds, job)
}

test "a route can't go back through a one-way gate, jump a fence or stop short" {
  for way_out in [
    List<Step>() + [step(1, 2, 1), step(0, 1, 0)],
    List<Step>() + [step(2, 2, 3), step(0, 1, 0)],
    List<Step>() + [step(2, 2, 3), step(3, 3, 1)],
    List<Step>(),
  ] {
    expect not Route { ..loop_route(), way_out }.is_allowed(loop_grounds(), job)
  }
}
