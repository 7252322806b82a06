// Closures that race with something else that someone does at the same time.
import calls { Edit, Seen }
import tasks
import server/scenarios { Reply, TestClient }
import ./account { signed_in }
import ./closures { Barrier, Decision }
import ./crews { CrewDetails }
import ./festival { Overview, ShownCrew, ShownGate }
import ./gates { GateDetails }
import ./main { play }
import ./plain_festival { Festival }
import ./scenes {
  crew_member, crew_named, forecast_for, gate_details, invited, look_at_band, look_at_gate,
  look_at_gates, look_at_named_gates, Press, sample_festival, sample_with_wristbands,
}
import ./wristbands

// Either gate can be spared, but closing both cuts off the Artist Liaison.
test "two organizers closing gates at once can't strand a crew unawares" with scenarios {
  gates = each(["Artists' Door", "Green Room"], ["Green Room", "Artists' Door"])
  first = each(0, 1)
  play(() => {
    organizers = [sample_festival(), invited("olu", :organizer).0]
    seen = [look_at_gate(organizers[0], gates[0]), look_at_gate(organizers[1], gates[1])]
    expect seen.all(it => it.value.losses.is_empty())

    simulate(only: [], () => {
      replies =
        tasks.map([first, 1 - first], i => organizers[i].post_call(Server.closures.switch(seen[i])))
      expect replies.count(reply => reply.status() == 200) == 1
      expect replies.any(reply => reply.contains("other crews would be cut off"))
      expect crew_named(organizers[0], "Artist Liaison").jobs[0].plan is :routed(_)
    })
  })
}

test "a crew that asks during the change is sent its old route or its new one" with scenarios {
  play(() => {
    admin = sample_with_wristbands()
    ali = crew_member(admin, "ali", "Artist Liaison")
    press = look_at_named_gates(admin, ["Artists' Door", "Truck Ramp"], true)
    (reply, scores) = simulate(
      only: [],
      () => tasks.all(
        () => press.post(admin),
        () => List.filled_by(4, _ => ali.send(Server.wristbands.mine())?.crew.score else -1),
      ),
    )

    expect reply.status() == 200 and scores.all(score => score is 12 | 30)
  })
}

// ## A closure against each kind of change

// One organizer closes the direct gate to the stage, having seen that its crew can go by the yard.
// Meanwhile a rival makes some other change.

// Whether the closure and the rival's change were accepted, and how many crews are then cut off.
type Ending = (Bool, Bool, Int)

// These endings were worked out by hand from NOTES.md.
table Rival       | closure_first: Ending | rival_first: Ending {
  close_same_gate | (true, false, 0)      | (false, true, 0)
  close_detour    | (true, false, 0)      | (false, true, 0)
  shut_yard       | (true, false, 0)      | (false, true, 0)
  delete_detour   | (true, false, 0)      | (false, true, 0)
  narrow_detour   | (true, false, 0)      | (false, true, 0)
  bar_from_yard   | (true, true, 1)       | (false, true, 0)
  add_barred_crew | (true, true, 1)       | (false, true, 0)
  hand_out        | (true, false, 0)      | (true, true, 0)
}

// What both organizers had on their screens before either pressed.
data Screen {
  site: Overview,
  direct: Seen<Decision>,
  detour: Seen<Decision>,
  yard: Seen<Decision>,
  direct_and_spare: Press,
}

fn set_up(admin: TestClient) -> Screen {
  var festival = Festival { admin }
  (camp, stage, yard) = (festival.add_zone(0), festival.add_zone(8), festival.add_zone(4))
  for (from, to) in [(camp, stage), (camp, yard), (yard, stage), (camp, festival.add_zone(1))] {
    festival.add_gate(from, to, false)
  }

  _ = festival.add_crew(camp, [stage], [])
  site = admin.send(Server.festival.overview())
  Screen {
    direct: look_at_harmless(admin, :gate(site.gates[0].id)),
    detour: look_at_harmless(admin, :gate(site.gates[1].id)),
    yard: look_at_harmless(admin, :zone(yard)),
    direct_and_spare: look_at_gates(admin, [site.gates[3].id, site.gates[0].id], true),
    site,
  }
}

fn look_at_harmless(organizer: TestClient, barrier: Barrier) -> Seen<Decision> {
  forecast = forecast_for(organizer, barrier)
  expect forecast.decision.losses.is_empty()
  Seen.of(forecast.decision)
}

// Alone, this would cut nobody off at any of the gates.
fn make_one_way(organizer: TestClient, gate: ShownGate) -> Reply {
  was = gate_details(gate)
  change = Edit.of(was, GateDetails { ..was, is_one_way: true })
  organizer.post_call(Server.gates.update(gate.id, Seen.of([]), change))
}

// The first organizer closes the direct gate, or only the way back through it, or ticks it along
// with a spare one that leads nowhere.
type Closure = both_ways | way_back | with_spare

fn close(admin: TestClient, closure: Closure, screen: Screen) -> Reply {
  match closure {
    :both_ways => admin.post_call(Server.closures.switch(screen.direct))
    :way_back => make_one_way(admin, screen.site.gates[0])
    :with_spare => screen.direct_and_spare.post(admin)
  }
}

// With the closure first, and with the rival first. An edit doesn't count as a switch of its gate.
fn right_endings(closure: Closure, rival: Rival) -> (Ending, Ending) {
  if closure is :way_back and rival is :close_same_gate {
    return ((true, true, 0), (true, true, 0))
  }

  (rival.closure_first, rival.rival_first)
}

fn interfere(organizer: TestClient, rival: Rival, screen: Screen) -> Reply {
  ShownCrew { id: crew_id, details, wristband, .. } = screen.site.crews[0]
  detour = screen.site.gates[1]
  barred = CrewDetails { ..details, name: "Barred", barred: [screen.site.zones[2].id] }
  match rival {
    :close_same_gate => organizer.post_call(Server.closures.switch(screen.direct))
    :close_detour => organizer.post_call(Server.closures.switch(screen.detour))
    :shut_yard => organizer.post_call(Server.closures.switch(screen.yard))
    :delete_detour =>
      organizer.post_call(Server.gates.delete(detour.id, Seen.of(gate_details(detour))))
    :narrow_detour => make_one_way(organizer, detour)
    :bar_from_yard => organizer.post_call(Server.crews.update(crew_id, Edit.of(details, barred)))
    :add_barred_crew => organizer.post_call(Server.crews.add(barred))
    :hand_out =>
      organizer.post_call(Server.crews.hand_out(crew_id, look_at_band(organizer, wristband)))
  }
}

fn ending(admin: TestClient, closure: Closure, closing: Reply, rival: Reply) -> Ending {
  expect closing.status() is 200 | 400 and rival.status() is 200 | 400
  Overview { gates, crews, .. } = admin.send(Server.festival.overview())
  expect gates.last()?.is_closed == (closure is :with_spare and closing.status() == 200)
  (
    closing.status() == 200,
    rival.status() == 200,
    crews.count(crew => crew.jobs[0].plan is :cut_off(_)),
  )
}

test "a closure and another organizer's change end as the rules say, in either order"
    with scenarios {
  (closure, rival, is_closure_first) = (each(Closure.all), each(Rival.all), each(true, false))
  (closure_first, rival_first) = right_endings(closure, rival)
  play(() => {
    (admin, (olu, _)) = (signed_in("admin"), invited("olu", :organizer))
    screen = set_up(admin)
    if is_closure_first {
      closing = close(admin, closure, screen)
      expect ending(admin, closure, closing, interfere(olu, rival, screen)) == closure_first
    } else {
      first = interfere(olu, rival, screen)
      closing = close(admin, closure, screen)
      expect ending(admin, closure, closing, first) == rival_first
    }
  })
}

test "sent at once, they end as if one had come first" with scenarios {
  (closure, rival) = (each(Closure.all), each(Rival.all))
  (closure_first, rival_first) = right_endings(closure, rival)
  play(() => {
    (admin, (olu, _)) = (signed_in("admin"), invited("olu", :organizer))
    screen = set_up(admin)
    (closing, other) = simulate(
      only: [],
      () => tasks.all(() => close(admin, closure, screen), () => interfere(olu, rival, screen)),
    )

    expect [closure_first, rival_first].has(ending(admin, closure, closing, other))
  })
}
