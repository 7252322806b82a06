// What the server does with several gates. ticks.tests goes through the page.
import server/scenarios
import ../share/grounds { Name, Score }
import ./account { signed_in }
import ./closures
import ./festival
import ./gates { GateDetails }
import ./main { play }
import ./plain_festival { Festival }
import ./scenes {
  closed_gates, delete_gate, everything, invited, look_at_gate, look_at_gates, look_at_named_gates,
  Press, recorded, sample_festival, set_gates, switch_gate,
}

test "the record names each gate that changed once, in the table's order" with scenarios {
  play(() => {
    var festival = Festival { admin: signed_in("admin") }
    (admin, from, to) = (copy festival.admin, festival.add_zone(0), festival.add_zone(1))
    for name in ["Zoo", "Gate 10", "Shut", "Écurie", "Gate 2", "arch", "Spare"] {
      _ = admin.send(Server.gates.add(GateDetails {
        name: Name(name),
        from,
        to,
        is_one_way: false,
      }))
    }

    switch_gate(admin, "Shut")
    set_gates(admin, ["Zoo", "Gate 10", "Shut", "Écurie", "Zoo", "Gate 2", "arch"], true)
    expect recorded(admin)[..2] == ["closed arch, Écurie, Gate 2, Gate 10, Zoo", "closed Shut"]
    expect admin.send(Server.festival.overview()).settings
        .map(it => (it.is_closed, it.switch_count))
      == List.filled(6, (true, 1)) + [(false, 0)]
  })
}

test "a change that would switch no gate is refused, and isn't recorded" with scenarios {
  play(() => {
    admin = sample_festival()
    before = everything(admin)
    for press in [
      look_at_named_gates(admin, [], true),
      look_at_named_gates(admin, ["Yard Gate"], true),
      look_at_named_gates(admin, ["Pit Steps", "Checkpoint"], false),
    ] {
      expect press.post(admin).contains("None of the ticked gates would change.")
    }

    expect everything(admin) == before
  })
}

// The crew goes to the stage by the hall. With the hall's exit and the field's both closed, it can
// go by either of them and then the lane, for the same score. One at a time, it's sent by the field
// in between, and so the field wins that tie.
test "a tie is broken by the route from before, and not by one from part of the way"
    with scenarios {
  is_together = each(true, false)
  play(() => {
    var festival = Festival { admin: signed_in("admin") }, zones = List<Int>()
    for score in [0, 0, 1, 1, 1] { zones.push(festival.add_zone(Score(score))) }
    [camp, stage, hall, field, lane] = zones else panic("there are five")
    for (from, to) in [(camp, hall), (hall, stage)] { festival.add_gate(from, to, false) }
    _ = festival.add_crew(camp, [stage], [])
    for (from, to) in [(camp, field), (field, stage), (hall, lane), (lane, stage), (field, lane)] {
      festival.add_gate(from, to, false)
    }

    (admin, gates) = (copy festival.admin, festival.grounds.gates.keys())
    (hall_exit, field_exit) = (gates[1], gates[3])
    if is_together {
      expect look_at_gates(admin, [hall_exit, field_exit], true).post(admin).status() == 200
    } else {
      for id in [hall_exit, field_exit] { _ = festival.switch(:gate(id)) }
    }

    expect admin.send(Server.festival.overview()).crews[0].wristband
      == [camp, if is_together { hall } else { field }, lane, stage]
  })
}

type Interference =
  | closed
  | closed_and_opened
  | deleted
  | opened_the_closed_one
  | deleted_the_closed_one

test "nothing changes if any ticked gate has been switched or deleted meanwhile" with scenarios {
  interference = each(Interference.all)
  play(() => {
    (admin, (olu, _)) = (sample_festival(), invited("olu", :organizer))
    press = look_at_named_gates(admin, ["Pit Steps", "Checkpoint", "Yard Gate"], true)
    match interference {
      :closed => switch_gate(olu, "Checkpoint")
      :closed_and_opened => for is_closed in [true, false] {
        set_gates(olu, ["Checkpoint"], is_closed)
      }
      :deleted => delete_gate(olu, "Checkpoint")
      :opened_the_closed_one => switch_gate(olu, "Yard Gate")
      :deleted_the_closed_one => delete_gate(olu, "Yard Gate")
    }

    before = everything(admin)
    expect press.post(admin).contains("Another organizer has just switched or deleted")
    expect everything(admin) == before
  })
}

test "a gate's own panel can't undo a newer change to several" with scenarios {
  play(() => {
    admin = sample_festival()
    late = look_at_gate(admin, "Pit Steps")
    for is_closed in [true, false] { set_gates(admin, ["Pit Steps", "Checkpoint"], is_closed) }
    expect admin.send(Server.closures.switch(late)) fails e
      and e.message.contains("Another organizer")
  })
}

test "the forecast names a job that only the gates together would lose" with scenarios {
  play(() => {
    admin = sample_festival()
    doors = ["Artists' Door", "Green Room"]
    expect doors.all(door => look_at_gate(admin, door).value.losses.is_empty())
    press = look_at_named_gates(admin, doors, true)
    expect press.forecast.effects.map(it => (it.crew, it.kind)) == [("Artist Liaison", :cut_off)]

    before = everything(admin)
    unwarned = Press { ..press, forecast: JointForecast { losses: [], effects: [] } }
    expect unwarned.post(admin).contains("other crews would be cut off")
    expect everything(admin) == before

    expect press.post(admin).status() == 200
    expect admin.send(Server.activity.newest(none)).entries[0].effects == press.forecast.effects
  })
}

test "switching a gate that isn't ticked only holds up the change if that loses other jobs"
    with scenarios {
  (other, is_accepted) = each(("Pit Steps", true), ("Green Room", false))
  play(() => {
    (admin, (olu, _)) = (sample_festival(), invited("olu", :organizer))
    press = look_at_named_gates(admin, ["Truck Ramp", "Artists' Door"], true)
    switch_gate(olu, other)
    expect press.post(admin).status() == if is_accepted { 200 } else { 400 }
    expect closed_gates(admin).size == if is_accepted { 4 } else { 2 }
  })
}
