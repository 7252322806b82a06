import calls { Edit }
import tasks
import test_tabs { BrowserTab, css, wait }
import server/scenarios { anonymous, TestClient }
import ./account { signed_in }
import ./closures
import ./festival { ShownGate }
import ./gates { GateDetails }
import ./grounds { Name, Score }
import ./main { play }
import ./plain_festival { Festival }
import ./scenes {
  closed_gates, crew_member, crew_named, crews_shown_as, delete_gate, everything, gate_named,
  invited, look_at_gate, look_at_gates, look_at_named_gates, Press, recorded, rename_gate,
  sample_festival, sample_with_wristbands, set_gates, switch_gate,
}
import ./wristbands

test "the record names each gate that changed once, in the table's order" with scenarios {
  play(() => {
    var festival = Festival { admin: signed_in("admin") }
    (admin, from, to) = (copy festival.admin, festival.add_zone(0), festival.add_zone(1))
    for name in ["Zoo", "Gate 10", "Shut", "Écurie", "Gate 2", "arch", "Spare"] {
      _ = admin.send(Server.gates.add(GateDetails {
        name: Name(name),
        from,
        to,
        is_one_way: false,
      }))
    }

    switch_gate(admin, "Shut")
    set_gates(admin, ["Zoo", "Gate 10", "Shut", "Écurie", "Zoo", "Gate 2", "arch"], true)
    expect recorded(admin)[..2] == ["closed arch, Écurie, Gate 2, Gate 10, Zoo", "closed Shut"]
    expect admin.send(Server.festival.overview()).settings
        .map(it => (it.is_closed, it.switch_count))
      == List.filled(6, (true, 1)) + [(false, 0)]
  })
}

test "a change that would switch no gate is refused, and isn't recorded" with scenarios {
  play(() => {
    admin = sample_festival()
    before = everything(admin)
    for press in [
      look_at_named_gates(admin, [], true),
      look_at_named_gates(admin, ["Yard Gate"], true),
      look_at_named_gates(admin, ["Pit Steps", "Checkpoint"], false),
    ] {
      expect press.post(admin).contains("None of the ticked gates would change.")
    }

    expect everything(admin) == before
  })
}

// The crew goes to the stage by the hall. With the hall's exit and the field's both closed, it can
// go by either of them and then the lane, for the same score. One at a time, it's sent by the field
// in between, and so the field wins that tie.
test "a tie is broken by the route from before, and not by one from part of the way"
    with scenarios {
  is_together = each(true, false)
  play(() => {
    var festival = Festival { admin: signed_in("admin") }, zones = List<Int>()
    for score in [0, 0, 1, 1, 1] { zones.push(festival.add_zone(Score(score))) }
    [camp, stage, hall, field, lane] = zones else panic("there are five")
    for (from, to) in [(camp, hall), (hall, stage)] { festival.add_gate(from, to, false) }
    _ = festival.add_crew(camp, [stage], [])
    for (from, to) in [(camp, field), (field, stage), (hall, lane), (lane, stage), (field, lane)] {
      festival.add_gate(from, to, false)
    }

    (admin, gates) = (copy festival.admin, festival.grounds.gates.keys())
    (hall_exit, field_exit) = (gates[1], gates[3])
    if is_together {
      expect look_at_gates(admin, [hall_exit, field_exit], true).post(admin).status() == 200
    } else {
      for id in [hall_exit, field_exit] { _ = festival.switch(:gate(id)) }
    }

    expect admin.send(Server.festival.overview()).crews[0].wristband
      == [camp, if is_together { hall } else { field }, lane, stage]
  })
}

type Interference =
  | closed
  | closed_and_opened
  | deleted
  | opened_the_closed_one
  | deleted_the_closed_one

test "nothing changes if any ticked gate has been switched or deleted meanwhile" with scenarios {
  interference = each(Interference.all)
  play(() => {
    (admin, (olu, _)) = (sample_festival(), invited("olu", :organizer))
    press = look_at_named_gates(admin, ["Pit Steps", "Checkpoint", "Yard Gate"], true)
    match interference {
      :closed => switch_gate(olu, "Checkpoint")
      :closed_and_opened => for is_closed in [true, false] {
        set_gates(olu, ["Checkpoint"], is_closed)
      }
      :deleted => delete_gate(olu, "Checkpoint")
      :opened_the_closed_one => switch_gate(olu, "Yard Gate")
      :deleted_the_closed_one => delete_gate(olu, "Yard Gate")
    }

    before = everything(admin)
    expect press.post(admin).contains("Another organizer has just switched or deleted")
    expect everything(admin) == before
  })
}

test "a gate's own panel can't undo a newer change to several" with scenarios {
  play(() => {
    admin = sample_festival()
    late = look_at_gate(admin, "Pit Steps")
    for is_closed in [true, false] { set_gates(admin, ["Pit Steps", "Checkpoint"], is_closed) }
    expect admin.send(Server.closures.switch(late)) fails e
      and e.message.contains("Another organizer")
  })
}

test "the forecast names a job that only the gates together would lose" with scenarios {
  play(() => {
    admin = sample_festival()
    doors = ["Artists' Door", "Green Room"]
    expect doors.all(door => look_at_gate(admin, door).value.losses.is_empty())
    press = look_at_named_gates(admin, doors, true)
    expect press.forecast.effects.map(it => (it.crew, it.kind)) == [("Artist Liaison", :cut_off)]

    before = everything(admin)
    unwarned = Press { ..press, forecast: JointForecast { losses: [], effects: [] } }
    expect unwarned.post(admin).contains("other crews would be cut off")
    expect everything(admin) == before

    expect press.post(admin).status() == 200
    expect admin.send(Server.activity.newest(none)).entries[0].effects == press.forecast.effects
  })
}

test "switching a gate that isn't ticked only holds up the change if that loses other jobs"
    with scenarios {
  (other, is_accepted) = each(("Pit Steps", true), ("Green Room", false))
  play(() => {
    (admin, (olu, _)) = (sample_festival(), invited("olu", :organizer))
    press = look_at_named_gates(admin, ["Truck Ramp", "Artists' Door"], true)
    switch_gate(olu, other)
    expect press.post(admin).status() == if is_accepted { 200 } else { 400 }
    expect closed_gates(admin).size == if is_accepted { 4 } else { 2 }
  })
}

test "case 7: a medic is refused both closing and opening several gates" with scenarios {
  is_closed = each(true, false)
  play(() => {
    admin = sample_with_wristbands()
    mo = crew_member(admin, "mo", "Medics")
    press = look_at_named_gates(admin, ["Pit Steps", "Yard Gate"], is_closed)
    before = everything(admin)
    expect press.post(mo).status() == 403 and press.post(anonymous()).status() == 401
    expect mo.send(Server.several_gates.forecast(press.ticked.map(it => it.id), is_closed)) fails e
      and e.kind is :forbidden
    expect everything(admin) == before
  })
}

test "a crew that asks during the change is sent its old route or its new one" with scenarios {
  play(() => {
    admin = sample_with_wristbands()
    ali = crew_member(admin, "ali", "Artist Liaison")
    press = look_at_named_gates(admin, ["Artists' Door", "Truck Ramp"], true)
    (reply, scores) = simulate(
      only: [],
      () => tasks.all(
        () => press.post(admin),
        () => List.filled_by(4, _ => ali.send(Server.wristbands.mine())?.crew.score else -1),
      ),
    )

    expect reply.status() == 200 and scores.all(score => score is 12 | 30)
  })
}

test "after a crash during the change, all the gates have changed or none has" with scenarios {
  play(() => {
    admin = sample_with_wristbands()
    press = look_at_named_gates(admin, ["Artists' Door", "Truck Ramp"], true)
    before = everything(admin)
    reply = simulate(() => press.post(admin))
    if reply.end is :status(200) or everything(admin) != before {
      expect closed_gates(admin) == ["Artists' Door", "Truck Ramp", "Yard Gate"]
      expect crew_named(admin, "Artist Liaison").score == 30
      expect recorded(admin)[0] == "closed Artists' Door, Truck Ramp"
      expect recorded(admin)[1..] == before.1
    }
  })
}

// ## Through the page

fn tick(tab: BrowserTab, gates: [Str]) {
  for gate in gates { tab.click("Tick {gate}") }
}

fn named_as_ticked(tab: BrowserTab) -> List<Text> { tab.texts(css(".ticked-gates li")) }

fn search(tab: BrowserTab, words: Str) {
  tab.type(css("input[type=search]"), words)
  wait(1s)
}

test "ticks stay through searching, filtering, sorting and paging, and are cleared together"
    with scenarios, test_tabs {
  play(() => {
    admin = sample_festival()
    ShownGate { from, to, .. } = gate_named(admin, "Pit Steps")
    for n in 1..=12 {
      spare = GateDetails { name: Name("Zip {n}"), from, to, is_one_way: true }
      _ = admin.send(Server.gates.add(spare))
    }

    tab = admin.open_tab("/gates")
    tick(tab, ["Zip 2", "Camp Gate", "Turnstile"])
    tab.click("Next page")
    expect not tab.is_visible("Tick Zip 2")
    tick(tab, ["Zip 10"])
    search(tab, "Vault")
    tick(tab, ["Vault Door"])
    search(tab, "")
    tab.click(css("th button", text: "Crews using it"))
    tab.click(css("button:not(th *)", text: "Status"))
    tab.click(css("label:has([type=checkbox])", text: "Closed 1"))
    tab.press("escape")
    expect tab.texts(css(".row-link")) == ["Yard Gate"]
    tick(tab, ["Yard Gate"])
    tab.click("Reset")
    tab.click(css("th button", text: "Gate"))
    tab.click("Tick Turnstile")
    expect named_as_ticked(tab) == ["Camp Gate", "Vault Door", "Yard Gate", "Zip 2", "Zip 10"]
    expect tab.is_visible("5 gates ticked") and tab.count(css(".tick :checked")) == 4

    tab.click("Clear ticks")
    expect tab.count(css(".ticked-gates, .tick :checked")) == 0
    tab.click("Next page")
    expect not tab.is_checked("Tick Zip 10")
  })
}

test "a deleted gate loses its tick" with scenarios, test_tabs {
  play(() => {
    admin = sample_festival()
    tab = invited("olu", :organizer).0.open_tab("/gates")
    tick(tab, ["Pit Steps", "Checkpoint"])
    delete_gate(admin, "Checkpoint")
    wait(2s)
    expect named_as_ticked(tab) == ["Pit Steps"] and tab.is_visible("1 gate ticked")
    delete_gate(admin, "Pit Steps")
    wait(2s)
    expect tab.count(css(".ticked-gates")) == 0
  })
}

fn confirm(tab: BrowserTab, verb: Str) {
  tab.click("{verb} gates")
  tab.click("{verb} them")
  wait(2s)
}

// Each crew that has to swap, with its score and the zones that it gains.
fn swaps(organizer: TestClient) -> List<Text> {
  crews = copy organizer.send(Server.festival.overview()).crews
  crews.filter_map(crew => {
    :out_of_date(swap) = crew.band else return none
    some("{crew.details.name} {crew.score else -1}: {swap.change.gains.join(", ")}")
  })
}

test "case 1: two gates are closed together" with scenarios, test_tabs {
  play(() => {
    admin = sample_with_wristbands()
    (tab, earlier) = (admin.open_tab("/gates"), recorded(admin))
    tick(tab, ["Truck Ramp", "Artists' Door"])
    tab.click("Close gates")
    expect tab.texts(css("dialog p"))
      == ["To close: Artists' Door, Truck Ramp", "Nobody will be cut off."]
    expect tab.texts(css("dialog .effects b")) == ["Artist Liaison", "Stagehands"]
    expect closed_gates(admin) == ["Yard Gate"]

    tab.click("Close them")
    expect tab.is_visible("2 gates are now closed. 2 crews rerouted.")
    expect tab.count(css("dialog, .ticked-gates, .tick :checked")) == 0
    expect swaps(admin) == [
      "Stagehands 26: Service Road, Food Court, Arena",
      "Artist Liaison 30: Crew Camp, Loading Dock, Service Road, Food Court, Arena, Backstage, Production Yard",
    ]
    expect crews_shown_as(admin, "To swap") == ["Artist Liaison", "Stagehands"]
    expect crews_shown_as(admin, "Handed out").size == 5
    expect recorded(admin)[1..] == earlier

    tab.visit("/activity")
    expect tab.texts(css(".activity p"))[0] == "Admin closed Artists' Door, Truck Ramp"
    tab.click(css("summary"))
    expect tab.texts(css(".effects b")) == ["Artist Liaison", "Stagehands"]
  })
}

test "case 2: a crew's phone goes straight from its old route to the new"
    with scenarios, test_tabs {
  play(() => {
    admin = sample_with_wristbands()
    (phone, tab) =
      (crew_member(admin, "ali", "Artist Liaison").open_tab("/"), admin.open_tab("/gates"))
    expect phone.texts(css(".way.way-in small")) == ["Through Artists' Door"]
    tick(tab, ["Artists' Door", "Truck Ramp"])
    confirm(tab, "Close")
    expect phone.texts(css(".way.way-in small"))
      == [
        "North Path", "Dock Gate", "Goods In (one-way)", "Kitchen Gate", "Food Arch", "Checkpoint",
        "Green Room",
      ].map(gate => "Through {gate}")
    expect phone.received_text().contains("Green Room")
      and not phone.received_text().contains("Truck Ramp")
  })
}

test "case 3: three gates are opened together" with scenarios, test_tabs {
  play(() => {
    admin = sample_with_wristbands()
    tab = admin.open_tab("/gates")
    tick(tab, ["Truck Ramp", "Artists' Door"])
    confirm(tab, "Close")
    earlier = recorded(admin)
    tick(tab, ["Artists' Door", "Truck Ramp", "Yard Gate"])
    confirm(tab, "Open")
    expect crews_shown_as(admin, "Handed out") == ["Artist Liaison", "Stagehands"]
    expect crews_shown_as(admin, "To swap").size == 5
    expect admin.send(Server.festival.overview()).crews
        .map(it => "{it.details.name} {it.score else -1}")
      == [
        "Noodle Bar 8", "Coffee Cart 10", "Stagehands 21", "Artist Liaison 12",
        "Photographers 14", "Cash Runners 18", "Medics 9", "Fireworks -1",
      ]
    expect recorded(admin)[0] == "opened Artists' Door, Truck Ramp, Yard Gate"
    expect recorded(admin)[1..] == earlier and closed_gates(admin).is_empty()
  })
}

test "case 4: a ticked gate that's already closed is left alone" with scenarios, test_tabs {
  play(() => {
    admin = sample_with_wristbands()
    (tab, crews) = (admin.open_tab("/gates"), copy admin.send(Server.festival.overview()).crews)
    tick(tab, ["Yard Gate"])
    expect tab.texts(css(".ticked-gates button")) == ["Open gates", "Clear ticks"]
    tick(tab, ["Pit Steps", "Pyro Hatch"])
    expect tab.texts(css(".ticked-gates button")) == ["Close gates", "Open gates", "Clear ticks"]
    tab.click("Close gates")
    expect tab.texts(css("dialog p"))
      == ["To close: Pit Steps, Pyro Hatch", "Already closed: Yard Gate", "No route will change."]
    tab.click("Close them")
    expect closed_gates(admin) == ["Pit Steps", "Pyro Hatch", "Yard Gate"]
    expect admin.send(Server.festival.overview()).crews == crews
    expect recorded(admin)[0] == "closed Pit Steps, Pyro Hatch"
  })
}

test "case 5: on a phone, gates from two searches are closed together" with scenarios, test_tabs {
  play(() => {
    admin = sample_with_wristbands()
    admin.open_tab("/", browser: "phone").close()  // This signs the phone in.
    tab = test_tabs.open_blank_tab(browser: "phone")
    tab.resize(390, 700)
    tab.add_touch_screen()
    tab.visit("/gates")
    for (words, gate) in [("Pit", "Pit Steps"), ("Check", "Checkpoint")] {
      search(tab, words)
      tab.tap("Tick {gate}")
    }

    expect named_as_ticked(tab) == ["Checkpoint", "Pit Steps"]
    expect tab.texts(css(".ticked-gates button")) == ["Close gates", "Clear ticks"]

    // With the whole list showing, the bar stays just above the nav.
    search(tab, "")
    (bar, nav) = (tab.bounding_box(css(".ticked-gates")), tab.bounding_box(css("header nav")))
    expect 0.0 <= nav.y - (bar.y + bar.height) <= 20.0
      and not tab.overflows_horizontally(css("html"))

    search(tab, "Check")
    tab.tap("Close gates")
    tab.tap("Close them")
    wait(2s)
    expect closed_gates(admin) == ["Checkpoint", "Pit Steps", "Yard Gate"]
  })
}

// When the other organizer's change comes, as the first one's screen sees it.
type Timing = unseen | before_asking | while_asking | while_sending

fn press_despite(tab: BrowserTab, timing: Timing, interfere: fn()) {
  if timing is :unseen {
    tab.set_network(:late_reply(8s), only: "/_calls/festival/overview")
  }

  if timing is :unseen | :before_asking {
    interfere()
    wait(2s)
  }

  tab.click("Close gates")
  if timing is :while_asking {
    interfere()
    wait(2s)
  }

  if timing is :unseen { expect tab.has_text(css("dialog"), "To close: Checkpoint") }
  if timing is :unseen | :while_sending {
    tab.set_network(:late_request(1s), only: "/_calls/several_gates/switch")
  }

  tab.click("Close them")
  if timing is :while_sending { interfere() }
  wait(10s)
}

test "case 6: an organizer is told that a ticked gate has changed, and can try again"
    with scenarios, test_tabs {
  (timing, is_deleted) = (each(Timing.all), each(false, true))
  play(() => {
    (admin, (olu, _)) = (sample_with_wristbands(), invited("olu", :organizer))
    tab = olu.open_tab("/gates")
    tick(tab, ["Pit Steps", "Checkpoint"])
    press_despite(tab, timing, () => {
      if is_deleted { delete_gate(admin, "Checkpoint") } else { switch_gate(admin, "Checkpoint") }
    })

    expect tab.has_text(
      css("dialog"),
      if timing is :unseen | :while_sending {
        "Another organizer has just switched or deleted a ticked gate"
      } else {
        "That wasn't saved, because this has changed"
      },
    )
    expect not gate_named(admin, "Pit Steps").is_closed
    expect named_as_ticked(tab)
      == if is_deleted { ["Pit Steps"] } else { ["Checkpoint", "Pit Steps"] }

    tab.click("Close them")
    wait(2s)
    expect gate_named(admin, "Pit Steps").is_closed and recorded(admin)[0] == "closed Pit Steps"
  })
}

test "an organizer is still told if the only ticked gate is deleted as they press"
    with scenarios, test_tabs {
  play(() => {
    admin = sample_festival()
    tab = invited("olu", :organizer).0.open_tab("/gates")
    tick(tab, ["Checkpoint"])
    press_despite(tab, :while_sending, () => delete_gate(admin, "Checkpoint"))
    expect tab.has_text(css("dialog"), "switched or deleted a ticked gate")
    expect tab.is_visible("No ticked gate is left to close.") and tab.is_disabled("Close them")
  })
}

test "gates aren't closed on a crew until the organizer has been shown that"
    with scenarios, test_tabs {
  (timing, is_ticked_one_switched) =
    (each(Timing.while_asking, Timing.while_sending), each(false, true))
  play(() => {
    admin = sample_festival()
    tab = invited("olu", :organizer).0.open_tab("/gates")
    tick(tab, ["Truck Ramp", "Artists' Door"])
    press_despite(tab, timing, () => {
      switch_gate(admin, "Green Room")
      if is_ticked_one_switched { switch_gate(admin, "Truck Ramp") }
    })

    expect not gate_named(admin, "Artists' Door").is_closed
    expect tab.is_visible("1 crew will be cut off.")
    expect tab.texts(css("dialog .jobs")) == ["Job lost: Artist Village"]
    tab.click("Close them")
    wait(2s)
    expect crew_named(admin, "Artist Liaison").score is none
  })
}

test "a change to a gate that isn't ticked, or no longer is, holds nothing up"
    with scenarios, test_tabs {
  play(() => {
    admin = sample_festival()
    tab = invited("olu", :organizer).0.open_tab("/gates")
    tick(tab, ["Checkpoint"])
    switch_gate(admin, "Checkpoint")
    wait(2s)
    tab.click("Clear ticks")
    tick(tab, ["Pit Steps"])
    switch_gate(admin, "Pyro Hatch")
    wait(2s)
    tick(tab, ["Pyro Hatch"])
    confirm(tab, "Close")
    expect recorded(admin)[0] == "closed Pit Steps"
  })
}

test "a gate that's unticked after another organizer has closed it doesn't hold up the others"
    with scenarios, test_tabs {
  is_cleared = each(false, true)
  play(() => {
    admin = sample_with_wristbands()
    tab = invited("olu", :organizer).0.open_tab("/gates")
    tick(tab, ["Pit Steps", "Checkpoint"])
    switch_gate(admin, "Checkpoint")
    wait(2s)
    expect named_as_ticked(tab) == ["Checkpoint", "Pit Steps"]
    if is_cleared {
      tab.click("Clear ticks")
      tick(tab, ["Pit Steps"])
    } else {
      tab.click("Tick Checkpoint")
    }

    wait(1m)
    confirm(tab, "Close")
    expect recorded(admin)[0] == "closed Pit Steps"
  })
}

test "a gate that's unticked still holds up the others if it changes the losses that are shown"
    with scenarios, test_tabs {
  play(() => {
    admin = sample_festival()
    tab = invited("olu", :organizer).0.open_tab("/gates")
    tick(tab, ["Artists' Door", "Green Room", "Green Room"])
    press_despite(tab, :while_asking, () => switch_gate(admin, "Green Room"))
    expect not gate_named(admin, "Artists' Door").is_closed
    expect tab.is_visible("1 crew will be cut off.")
  })
}

test "losses that come and go while the dialog is open hold up one press, even if it's offline"
    with scenarios, test_tabs {
  is_offline = each(false, true)
  play(() => {
    admin = sample_festival()
    tab = invited("olu", :organizer).0.open_tab("/gates")
    tick(tab, ["Artists' Door"])
    tab.click("Close gates")
    for outlook in ["1 crew will be cut off.", "Nobody will be cut off."] {
      switch_gate(admin, "Green Room")
      wait(2s)
      expect tab.is_visible(outlook)
    }

    if is_offline { tab.set_network(:offline) }
    tab.click("Close them")
    wait(3s)
    expect tab.has_text(css("dialog"), "That wasn't saved, because this has changed")

    tab.set_network(:ok)
    wait(20s)
    expect not gate_named(admin, "Artists' Door").is_closed
    tab.click("Close them")
    expect gate_named(admin, "Artists' Door").is_closed
  })
}

test "canceling keeps the ticks, and a lost reply makes the change once" with scenarios, test_tabs {
  play(() => {
    admin = sample_festival()
    tab = admin.open_tab("/gates")
    tick(tab, ["Pit Steps", "Checkpoint"])
    tab.click("Close gates")
    tab.click("Cancel")
    expect named_as_ticked(tab).size == 2 and closed_gates(admin) == ["Yard Gate"]

    tab.set_network(:lost_reply(1), only: "/_calls/several_gates/switch")
    confirm(tab, "Close")
    wait(30s)
    expect recorded(admin) == ["closed Checkpoint, Pit Steps", "loaded the sample festival"]
    expect tab.count(css("dialog, .ticked-gates")) == 0
  })
}

test "the dialog stays while it's sending, so the organizer learns how that ended"
    with scenarios, test_tabs {
  is_refused = each(false, true)
  play(() => {
    admin = sample_festival()
    tab = invited("olu", :organizer).0.open_tab("/gates")
    tick(tab, ["Pit Steps", "Checkpoint"])
    tab.set_network(:late_request(1s), only: "/_calls/several_gates/switch")
    tab.click("Close gates")
    tab.click("Close them")
    tab.press("escape")
    expect tab.is_visible("Close the ticked gates")
    if is_refused { switch_gate(admin, "Checkpoint") }
    wait(3s)
    expect tab.screen()
      .contains(if is_refused { "nothing was changed" } else { "2 gates are now closed." })
    expect named_as_ticked(tab).size == if is_refused { 2 } else { 0 }
  })
}

test "renaming a ticked gate doesn't hold up the press" with scenarios, test_tabs {
  play(() => {
    admin = sample_with_wristbands()
    tab = invited("olu", :organizer).0.open_tab("/gates")
    tick(tab, ["Pit Steps", "Checkpoint"])
    rename_gate(admin, "Checkpoint", "Barrier")
    wait(2s)
    expect named_as_ticked(tab) == ["Barrier", "Pit Steps"]
    confirm(tab, "Close")
    expect closed_gates(admin) == ["Barrier", "Pit Steps", "Yard Gate"]
    expect recorded(admin)[0] == "closed Barrier, Pit Steps"
  })
}

test "leaving the screen clears the ticks" with scenarios, test_tabs {
  play(() => {
    tab = sample_with_wristbands().open_tab("/gates")
    tick(tab, ["Pit Steps", "Checkpoint"])
    for screen in ["Crews", "Gates"] { tab.click(css("nav a", text: screen)) }
    expect tab.count(css(".ticked-gates, .tick :checked")) == 0
    search(tab, "Food Court")
    expect tab.texts(css(".row-link")) == ["Food Arch", "Kitchen Gate", "Vault Door"]
  })
}
