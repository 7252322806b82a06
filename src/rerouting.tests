// What happens between people: two organizers at once, a lost reply, a restart, and a crew member
// who calls the server directly.
import calls { Edit, Seen }
import tasks
import test_tabs { becomes_true, css, wait }
import server/scenarios { kill, power_loss, start, TestClient }
import ./activity
import ./closures
import ./crews { CrewDetails }
import ./festival { Overview }
import ./gates { GateDetails }
import ./grounds { Gate, Name, Score, Zone }
import ./jobs { score_added_by }
import ./main { play }
import ./people
import ./planner
import ./route { Job }
import ./sample { SampleGate, SampleZone }
import ./scenes {
  crew_member, crew_named, gate_details, gate_named, invited, look_at_gate, sample_festival,
  switch_gate, switch_zone, zone_named,
}
import ./wristbands
import ./zones { ZoneDetails }

// Either gate can be spared, but closing both cuts off the Artist Liaison.
test "two organizers closing gates at once can't strand a crew unawares" with scenarios {
  gates = each(["Artists' Door", "Green Room"], ["Green Room", "Artists' Door"])
  first = each(0, 1)
  play(() => {
    organizers = [sample_festival(), invited("olu", :organizer).0]
    seen = [look_at_gate(organizers[0], gates[0]), look_at_gate(organizers[1], gates[1])]
    expect seen.all(it => it.value.losses.is_empty())

    simulate(only: [], () => {
      replies =
        tasks.map([first, 1 - first], i => organizers[i].post_call(Server.closures.switch(seen[i])))
      expect replies.count(reply => reply.status() == 200) == 1
      expect replies.any(reply => reply.contains("other crews would be cut off"))
      expect crew_named(organizers[0], "Artist Liaison").jobs[0].plan is :routed(_)
    })
  })
}

test "a closure whose reply is lost is made once, and still says who was cut off"
    with scenarios, test_tabs {
  play(() => {
    admin = sample_festival()
    tab = admin.open_tab("/map")
    tab.click("Gate Stage Door")
    tab.set_network(:lost_reply(1), only: "/_calls/closures/switch")
    tab.click("Close gate")
    expect becomes_true(20s, () => tab.is_visible("Stage Door is closed. Cut off: Stagehands."))
    expect gate_named(admin, "Stage Door").is_closed
    expect admin.send(Server.activity.newest(none)).entries.size == 2
  })
}

test "an organizer whose gate was closed under them doesn't open it by mistake"
    with scenarios, test_tabs {
  play(() => {
    (admin, (olu, _)) = (sample_festival(), invited("olu", :organizer))
    tab = olu.open_tab("/map")
    tab.click("Gate Stage Door")
    switch_gate(admin, "Stage Door")
    wait(2s)
    expect tab.texts(css(".gate.closed")) == ["Stage Door", "Yard Gate"]

    // The button has changed under their pointer, so the first press only says so.
    tab.click("Open gate")
    expect gate_named(admin, "Stage Door").is_closed
      and tab.has_text(css("body"), "has changed since")
  })
}

test "closures, routes and people outlast a power cut" with scenarios {
  play(() => {
    admin = sample_festival()
    nia = crew_member(admin, "nia", "Noodle Bar")
    switch_gate(admin, "Goods In")
    before = admin.send(Server.festival.overview())
    power_loss()
    start([])
    expect admin.send(Server.festival.overview()) == before
    expect nia.send(Server.wristbands.mine())?.crew.score == 13
  })
}

test "a crew member can't close a gate, switch crews or look at another, even as a former organizer"
    with scenarios {
  play(() => {
    (admin, (olu, olu_id)) = (sample_festival(), invited("olu", :organizer))
    (seen, medics) = (look_at_gate(olu, "Goods In"), crew_named(olu, "Medics"))
    admin.send(Server.people.set_role(olu_id, :crew))

    expect olu.send(Server.closures.switch(seen)) fails e and e.kind is :forbidden
    expect olu.send(Server.closures.forecast(seen.value.barrier)) fails e and e.kind is :forbidden
    expect olu.send(Server.people.join_crew(olu_id, medics.id)) fails e and e.kind is :forbidden
    expect olu.send(Server.festival.overview()) fails e and e.kind is :forbidden
    expect not gate_named(admin, "Goods In").is_closed
  })
}

// ## A day of changes

type Action =
  | switch_gate(SampleGate)
  | switch_zone(SampleZone)
  | rescore(SampleZone, Score)
  | turn_round(SampleGate)
  | add_gate(SampleZone, SampleZone)
  | crash

type Actions = List<Action> where it.size <= 8

fn take_action(admin: TestClient, action: Action, number: Int) {
  match action {
    :switch_gate(gate) => switch_gate(admin, gate.title)
    :switch_zone(zone) => switch_zone(admin, zone.title)
    :rescore(named, score) => {
      zone = zone_named(admin, named.title)
      was = ZoneDetails { name: zone.name, score: zone.score }
      _ = admin.send(Server.zones.update(zone.id, Edit.of(was, ZoneDetails { ..was, score })))
    }
    :turn_round(named) => {
      gate = gate_named(admin, named.title)
      was = gate_details(gate)
      turned = GateDetails { ..was, from: gate.to, to: gate.from, is_one_way: true }
      effects = admin.send(Server.gates.forecast(gate.id, turned)) else panic("it can be saved")
      _ = admin.send(
        Server.gates.update(gate.id, Seen.of(losses_in(effects)), Edit.of(was, turned))
      )
    }
    :add_gate(a, b) => if a != b {
      (from, to) = (zone_named(admin, a.title).id, zone_named(admin, b.title).id)
      _ = admin.send(Server.gates.add(GateDetails {
        name: Name("Gap {number}"),
        from,
        to,
        is_one_way: true,
      }))
    }
    :crash => {
      kill()
      start([])
    }
  }
}

fn grounds_in(overview: Overview) -> Grounds {
  var grounds = Grounds {}
  for zone in overview.zones {
    grounds.zones[zone.id] = Zone {
      name: zone.name,
      score: zone.score,
      is_off_limits: zone.is_off_limits,
    }
  }

  for gate in overview.gates {
    grounds.gates[gate.id] = Gate {
      name: gate.name,
      from: gate.from,
      to: gate.to,
      is_one_way: gate.is_one_way,
      is_closed: gate.is_closed,
    }
  }

  grounds
}

test "after any changes, each saved route is as cheap as one that's planned afresh" (
  actions: Actions,
) with scenarios {
  play(() => {
    admin = sample_festival()
    for number, action in actions {
      take_action(admin, action, number)
      overview = admin.send(Server.festival.overview())
      grounds = grounds_in(overview)
      for crew in overview.crews {
        CrewDetails { start: from, jobs, barred, .. } = crew.details
        match planner.plan(grounds, Job { start: from, work: jobs[0], barred }) {
          :routed(route) => expect crew.score == score_added_by(route, [], grounds)
          :cut_off(obstacle) =>
            expect crew.jobs[0].plan == :cut_off(obstacle) and crew.wristband.is_empty()
        }
      }
    }
  })
}
