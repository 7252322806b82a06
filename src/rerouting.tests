// Random changes to the sample's grounds, after each of which no crew may be left with an old plan.
//
// busy_day.tests has more kinds of change and a separate model, but that model keeps it to seven
// zones that score up to 2. This has the sample's thirteen, with any scores, and a failure shrinks
// to the fewest changes. It takes the planner's word for what's cheapest.
import calls { Edit, Seen }
import server/scenarios { kill, start, TestClient }
import ../share/grounds { Gate, Name, Score, Zone }
import ../share/jobs { score_added_by }
import ../share/route { Job }
import ./crews { CrewDetails }
import ./festival { Overview }
import ./gates { GateDetails }
import ./main { play }
import ./planner
import ./sample { SampleGate, SampleZone }
import ./scenes { gate_details, gate_named, sample_festival, switch_gate, switch_zone, zone_named }
import ./zones { ZoneDetails }

type Action =
  | switch_gate(SampleGate)
  | switch_zone(SampleZone)
  | rescore(SampleZone, Score)
  | turn_round(SampleGate)
  | add_gate(SampleZone, SampleZone)
  | crash

type Actions = List<Action> where it.size <= 8

fn take_action(admin: TestClient, action: Action, number: Int) {
  match action {
    :switch_gate(gate) => switch_gate(admin, gate.title)
    :switch_zone(zone) => switch_zone(admin, zone.title)
    :rescore(named, score) => {
      zone = zone_named(admin, named.title)
      was = ZoneDetails { name: zone.name, score: zone.score }
      _ = admin.send(Server.zones.update(zone.id, Edit.of(was, ZoneDetails { ..was, score })))
    }
    :turn_round(named) => {
      gate = gate_named(admin, named.title)
      was = gate_details(gate)
      turned = GateDetails { ..was, from: gate.to, to: gate.from, is_one_way: true }
      effects = admin.send(Server.gates.forecast(gate.id, turned)) else panic("it can be saved")
      _ = admin.send(
        Server.gates.update(gate.id, Seen.of(losses_in(effects)), Edit.of(was, turned))
      )
    }
    :add_gate(a, b) => if a != b {
      (from, to) = (zone_named(admin, a.title).id, zone_named(admin, b.title).id)
      _ = admin.send(Server.gates.add(GateDetails {
        name: Name("Gap {number}"),
        from,
        to,
        is_one_way: true,
      }))
    }
    :crash => {
      kill()
      start([])
    }
  }
}

fn grounds_in(overview: Overview) -> Grounds {
  var grounds = Grounds {}
  for zone in overview.zones {
    grounds.zones[zone.id] = Zone {
      name: zone.name,
      score: zone.score,
      is_off_limits: zone.is_off_limits,
    }
  }

  for gate in overview.gates {
    grounds.gates[gate.id] = Gate {
      name: gate.name,
      from: gate.from,
      to: gate.to,
      is_one_way: gate.is_one_way,
      is_closed: gate.is_closed,
    }
  }

  grounds
}

test "after any changes, each saved route is as cheap as one that's planned afresh" (
  actions: Actions,
) with scenarios {
  play(() => {
    admin = sample_festival()
    for number, action in actions {
      take_action(admin, action, number)
      overview = admin.send(Server.festival.overview())
      grounds = grounds_in(overview)
      for crew in overview.crews {
        CrewDetails { start: from, jobs, barred, .. } = crew.details
        match planner.plan(grounds, Job { start: from, work: jobs[0], barred }) {
          :routed(route) => expect crew.score == score_added_by(route, [], grounds)
          :cut_off(obstacle) =>
            expect crew.jobs[0].plan == :cut_off(obstacle) and crew.wristband.is_empty()
        }
      }
    }
  })
}
