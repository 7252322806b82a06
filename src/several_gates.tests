import calls { Edit }
import test_tabs { BrowserTab, css, wait }
import server/scenarios { anonymous, Reply, TestClient }
import ./account { signed_in }
import ./closures { look_at, switch_gate }
import ./festival { ShownGate }
import ./gates { GateDetails }
import ./grounds { Name, Score }
import ./main { play }
import ./people { invited }
import ./plain_festival { Festival }
import ./sample { crew_named, gate_named, sample_festival }
import ./wristbands { crew_member, sample_with_wristbands }

// What an organizer has on their screen when they press.
pub data Press { ticked: List<GateSetting>, is_closed: Bool, forecast: JointForecast }

pub fn look_at_gates(organizer: TestClient, ids: [GateId], is_closed: Bool) -> Press {
  settings = copy organizer.send(Server.festival.overview()).settings
  Press {
    ticked: ids.filter_map(id => settings.first_where(it => it.id == id)),
    is_closed,
    forecast: organizer.send(Server.several_gates.forecast(ids, is_closed)),
  }
}

pub fn Press.post(self, caller: TestClient) -> Reply {
  caller.post_call(
    Server.several_gates.switch(Seen.of(@ticked), @is_closed, Seen.of(@forecast.losses))
  )
}

fn look_at_named(organizer: TestClient, names: [Str], is_closed: Bool) -> Press {
  look_at_gates(organizer, names.map(name => gate_named(organizer, name).id), is_closed)
}

fn set_gates(organizer: TestClient, names: [Str], is_closed: Bool) {
  expect look_at_named(organizer, names, is_closed).post(organizer).status() == 200
}

fn delete_gate(organizer: TestClient, gate: Str) {
  ShownGate { id, name, from, to, is_one_way, .. } = gate_named(organizer, gate)
  organizer.send(Server.gates.delete(id, Seen.of(GateDetails { name, from, to, is_one_way })))
}

fn closed_gates(organizer: TestClient) -> List<Text> {
  gates = copy organizer.send(Server.festival.overview()).gates
  gates.filter(gate => gate.is_closed).map(gate => Text(gate.name)).sorted()
}

// Newest first.
fn recorded(organizer: TestClient) -> List<Text> {
  organizer.send(Server.activity.newest(none)).entries.map(entry => entry.what)
}

// All that a refused change has to leave as it was.
fn everything(organizer: TestClient) -> (festival.Overview, List<Text>) {
  (organizer.send(Server.festival.overview()), recorded(organizer))
}

test "the record names each gate that changed once, in the table's order" with scenarios {
  play(() => {
    var festival = Festival { admin: signed_in("admin") }
    (admin, from, to) = (copy festival.admin, festival.add_zone(0), festival.add_zone(1))
    for name in ["Zoo", "Gate 10", "Shut", "Écurie", "Gate 2", "arch", "Spare"] {
      _ = admin.send(Server.gates.add(GateDetails {
        name: Name(name),
        from,
        to,
        is_one_way: false,
      }))
    }

    switch_gate(admin, "Shut")
    set_gates(admin, ["Zoo", "Gate 10", "Shut", "Écurie", "Zoo", "Gate 2", "arch"], true)
    expect recorded(admin)[..2] == ["closed arch, Écurie, Gate 2, Gate 10, Zoo", "closed Shut"]
    expect admin.send(Server.festival.overview()).settings
        .map(it => (it.is_closed, it.switch_count))
      == List.filled(6, (true, 1)) + [(false, 0)]
  })
}

test "a change that would switch no gate is refused, and isn't recorded" with scenarios {
  play(() => {
    admin = sample_festival()
    before = everything(admin)
    for press in [
      look_at_named(admin, [], true),
      look_at_named(admin, ["Yard Gate"], true),
      look_at_named(admin, ["Pit Steps", "Checkpoint"], false),
    ] {
      expect press.post(admin).contains("None of the ticked gates would change.")
    }

    expect everything(admin) == before
  })
}

// The crew goes to the stage by the hall. With the hall's exit and the field's both closed, it can
// go by either of them and then the lane, for the same score. One at a time, it's sent by the field
// in between, and so the field wins that tie.
test "a tie is broken by the route from before, and not by one from part of the way"
    with scenarios {
  is_together = each(true, false)
  play(() => {
    var festival = Festival { admin: signed_in("admin") }, zones = List<Int>()
    for score in [0, 0, 1, 1, 1] { zones.push(festival.add_zone(Score(score))) }
    [camp, stage, hall, field, lane] = zones else panic("there are five")
    for (from, to) in [(camp, hall), (hall, stage)] { festival.add_gate(from, to, false) }
    _ = festival.add_crew(camp, [stage], [])
    for (from, to) in [(camp, field), (field, stage), (hall, lane), (lane, stage), (field, lane)] {
      festival.add_gate(from, to, false)
    }

    (admin, gates) = (copy festival.admin, festival.grounds.gates.keys())
    (hall_exit, field_exit) = (gates[1], gates[3])
    if is_together {
      expect look_at_gates(admin, [hall_exit, field_exit], true).post(admin).status() == 200
    } else {
      for id in [hall_exit, field_exit] { _ = festival.switch(:gate(id)) }
    }

    expect admin.send(Server.festival.overview()).crews[0].wristband
      == [camp, if is_together { hall } else { field }, lane, stage]
  })
}

type Interference =
  | closed
  | closed_and_opened
  | deleted
  | opened_the_closed_one
  | deleted_the_closed_one

test "nothing changes if any ticked gate has been switched or deleted meanwhile" with scenarios {
  interference = each(Interference.all)
  play(() => {
    (admin, (olu, _)) = (sample_festival(), invited("olu", :organizer))
    press = look_at_named(admin, ["Pit Steps", "Checkpoint", "Yard Gate"], true)
    match interference {
      :closed => switch_gate(olu, "Checkpoint")
      :closed_and_opened => for is_closed in [true, false] {
        set_gates(olu, ["Checkpoint"], is_closed)
      }
      :deleted => delete_gate(olu, "Checkpoint")
      :opened_the_closed_one => switch_gate(olu, "Yard Gate")
      :deleted_the_closed_one => delete_gate(olu, "Yard Gate")
    }

    before = everything(admin)
    expect press.post(admin).contains("Another organizer has just switched or deleted")
    expect everything(admin) == before
  })
}

test "a gate's own panel can't undo a newer change to several" with scenarios {
  play(() => {
    admin = sample_festival()
    late = look_at(admin, "Pit Steps")
    for is_closed in [true, false] { set_gates(admin, ["Pit Steps", "Checkpoint"], is_closed) }
    expect admin.send(Server.closures.switch(late)) fails e
      and e.message.contains("Another organizer")
  })
}

test "the forecast names a job that only the gates together would lose" with scenarios {
  play(() => {
    admin = sample_festival()
    doors = ["Artists' Door", "Green Room"]
    expect doors.all(door => look_at(admin, door).value.losses.is_empty())
    press = look_at_named(admin, doors, true)
    expect press.forecast.effects.map(it => (it.crew, it.kind)) == [("Artist Liaison", :cut_off)]

    before = everything(admin)
    unwarned = Press { ..press, forecast: JointForecast { losses: [], effects: [] } }
    expect unwarned.post(admin).contains("other crews would be cut off")
    expect everything(admin) == before

    expect press.post(admin).status() == 200
    expect admin.send(Server.activity.newest(none)).entries[0].effects == press.forecast.effects
  })
}

test "switching a gate that isn't ticked only holds up the change if that loses other jobs"
    with scenarios {
  (other, is_accepted) = each(("Pit Steps", true), ("Green Room", false))
  play(() => {
    (admin, (olu, _)) = (sample_festival(), invited("olu", :organizer))
    press = look_at_named(admin, ["Truck Ramp", "Artists' Door"], true)
    switch_gate(olu, other)
    expect press.post(admin).status() == if is_accepted { 200 } else { 400 }
    expect closed_gates(admin).size == if is_accepted { 4 } else { 2 }
  })
}

test "case 7: a medic is refused both closing and opening several gates" with scenarios {
  is_closed = each(true, false)
  play(() => {
    admin = sample_with_wristbands()
    mo = crew_member(admin, "mo", "Medics")
    press = look_at_named(admin, ["Pit Steps", "Yard Gate"], is_closed)
    before = everything(admin)
    expect press.post(mo).status() == 403 and press.post(anonymous()).status() == 401
    expect mo.send(Server.several_gates.forecast(press.ticked.map(it => it.id), is_closed)) fails e
      and e.kind is :forbidden
    expect everything(admin) == before
  })
}

// ## Through the page

fn tick(tab: BrowserTab, gates: [Str]) {
  for gate in gates { tab.click("Tick {gate}") }
}

fn named_as_ticked(tab: BrowserTab) -> List<Text> { tab.texts(css(".ticked-gates li")) }

fn search(tab: BrowserTab, words: Str) {
  tab.type(css("input[type=search]"), words)
  wait(1s)
}

test "ticks stay through searching, filtering, sorting and paging, and are cleared together"
    with scenarios, test_tabs {
  play(() => {
    admin = sample_festival()
    ShownGate { from, to, .. } = gate_named(admin, "Pit Steps")
    for n in 1..=12 {
      spare = GateDetails { name: Name("Zip {n}"), from, to, is_one_way: true }
      _ = admin.send(Server.gates.add(spare))
    }

    tab = admin.open_tab("/gates")
    tick(tab, ["Zip 2", "Camp Gate", "Turnstile"])
    tab.click("Next page")
    expect not tab.is_visible("Tick Zip 2")
    tick(tab, ["Zip 10"])
    search(tab, "Vault")
    tick(tab, ["Vault Door"])
    search(tab, "")
    tab.click(css("th button", text: "Crews using it"))
    tab.click(css("button:not(th *)", text: "Status"))
    tab.click(css("label:has([type=checkbox])", text: "Closed 1"))
    tab.press("escape")
    expect tab.texts(css(".row-link")) == ["Yard Gate"]
    tick(tab, ["Yard Gate"])
    tab.click("Reset")
    tab.click(css("th button", text: "Gate"))
    tab.click("Tick Turnstile")
    expect named_as_ticked(tab) == ["Camp Gate", "Vault Door", "Yard Gate", "Zip 2", "Zip 10"]
    expect tab.is_visible("5 gates ticked") and tab.count(css(".tick :checked")) == 4

    tab.click("Clear ticks")
    expect tab.count(css(".ticked-gates, .tick :checked")) == 0
    tab.click("Next page")
    expect not tab.is_checked("Tick Zip 10")
  })
}

test "a deleted gate loses its tick" with scenarios, test_tabs {
  play(() => {
    admin = sample_festival()
    tab = invited("olu", :organizer).0.open_tab("/gates")
    tick(tab, ["Pit Steps", "Checkpoint"])
    delete_gate(admin, "Checkpoint")
    wait(2s)
    expect named_as_ticked(tab) == ["Pit Steps"] and tab.is_visible("1 gate ticked")
    delete_gate(admin, "Pit Steps")
    wait(2s)
    expect tab.count(css(".ticked-gates")) == 0
  })
}
