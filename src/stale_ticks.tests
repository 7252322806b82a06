// When a press on the ticked gates is refused, because another organizer has changed something.
import random
import test_tabs { BrowserTab, css, wait }
import server/scenarios
import ../share/grounds { GateId }
import ./account { signed_in }
import ./festival
import ./main { play }
import ./plain_festival { Festival }
import ./scenes {
  closed_gates, confirm, crew_named, delete_gate, gate_named, invited, named_as_ticked, recorded,
  rename_gate, sample_festival, sample_with_wristbands, switch_gate, tick,
}

// ## What holds up a press

// When the other organizer's change comes, as the first one's screen sees it.
type Timing = unseen | before_asking | while_asking | while_sending

fn press_despite(tab: BrowserTab, timing: Timing, interfere: fn()) {
  if timing is :unseen {
    tab.set_network(:late_reply(8s), only: "/_calls/festival/overview")
  }

  if timing is :unseen | :before_asking {
    interfere()
    wait(2s)
  }

  tab.click("Close gates")
  if timing is :while_asking {
    interfere()
    wait(2s)
  }

  if timing is :unseen { expect tab.has_text(css("dialog"), "To close: Checkpoint") }
  if timing is :unseen | :while_sending {
    tab.set_network(:late_request(1s), only: "/_calls/several_gates/switch")
  }

  tab.click("Close them")
  if timing is :while_sending { interfere() }
  wait(10s)
}

test "an organizer is told that a ticked gate has changed, and can try again"
    with scenarios, test_tabs {
  (timing, is_deleted) = (each(Timing.all), each(false, true))
  play(() => {
    (admin, (olu, _)) = (sample_with_wristbands(), invited("olu", :organizer))
    tab = olu.open_tab("/gates")
    tick(tab, ["Pit Steps", "Checkpoint"])
    press_despite(tab, timing, () => {
      if is_deleted { delete_gate(admin, "Checkpoint") } else { switch_gate(admin, "Checkpoint") }
    })

    expect tab.has_text(
      css("dialog"),
      if timing is :unseen | :while_sending {
        "Another organizer has just switched or deleted a ticked gate"
      } else {
        "That wasn't saved, because this has changed"
      },
    )
    expect not gate_named(admin, "Pit Steps").is_closed
    expect named_as_ticked(tab)
      == if is_deleted { ["Pit Steps"] } else { ["Checkpoint", "Pit Steps"] }

    tab.click("Close them")
    wait(2s)
    expect gate_named(admin, "Pit Steps").is_closed and recorded(admin)[0] == "closed Pit Steps"
  })
}

test "an organizer is still told if the only ticked gate is deleted as they press"
    with scenarios, test_tabs {
  play(() => {
    admin = sample_festival()
    tab = invited("olu", :organizer).0.open_tab("/gates")
    tick(tab, ["Checkpoint"])
    press_despite(tab, :while_sending, () => delete_gate(admin, "Checkpoint"))
    expect tab.has_text(css("dialog"), "switched or deleted a ticked gate")
    expect tab.is_visible("No ticked gate is left to close.") and tab.is_disabled("Close them")
  })
}

test "gates aren't closed on a crew until the organizer has been shown that"
    with scenarios, test_tabs {
  (timing, is_ticked_one_switched) =
    (each(Timing.while_asking, Timing.while_sending), each(false, true))
  play(() => {
    admin = sample_festival()
    tab = invited("olu", :organizer).0.open_tab("/gates")
    tick(tab, ["Truck Ramp", "Artists' Door"])
    press_despite(tab, timing, () => {
      switch_gate(admin, "Green Room")
      if is_ticked_one_switched { switch_gate(admin, "Truck Ramp") }
    })

    expect not gate_named(admin, "Artists' Door").is_closed
    expect tab.is_visible("1 crew will be cut off.")
    expect tab.texts(css("dialog .jobs")) == ["Job lost: Artist Village"]
    tab.click("Close them")
    wait(2s)
    expect crew_named(admin, "Artist Liaison").score is none
  })
}

test "losses that come and go while the dialog is open hold up one press, even if it's offline"
    with scenarios, test_tabs {
  is_offline = each(false, true)
  play(() => {
    admin = sample_festival()
    tab = invited("olu", :organizer).0.open_tab("/gates")
    tick(tab, ["Artists' Door"])
    tab.click("Close gates")
    for outlook in ["1 crew will be cut off.", "Nobody will be cut off."] {
      switch_gate(admin, "Green Room")
      wait(2s)
      expect tab.is_visible(outlook)
    }

    if is_offline { tab.set_network(:offline) }
    tab.click("Close them")
    wait(3s)
    expect tab.has_text(css("dialog"), "That wasn't saved, because this has changed")

    tab.set_network(:ok)
    wait(20s)
    expect not gate_named(admin, "Artists' Door").is_closed
    tab.click("Close them")
    expect gate_named(admin, "Artists' Door").is_closed
  })
}

test "the dialog stays while it's sending, so the organizer learns how that ended"
    with scenarios, test_tabs {
  is_refused = each(false, true)
  play(() => {
    admin = sample_festival()
    tab = invited("olu", :organizer).0.open_tab("/gates")
    tick(tab, ["Pit Steps", "Checkpoint"])
    tab.set_network(:late_request(1s), only: "/_calls/several_gates/switch")
    tab.click("Close gates")
    tab.click("Close them")
    tab.press("escape")
    expect tab.is_visible("Close the ticked gates")
    if is_refused { switch_gate(admin, "Checkpoint") }
    wait(3s)
    expect tab.screen()
      .contains(if is_refused { "nothing was changed" } else { "2 gates are now closed." })
    expect named_as_ticked(tab).size == if is_refused { 2 } else { 0 }
  })
}

test "a gate that's unticked still holds up the others if it changes the losses that are shown"
    with scenarios, test_tabs {
  play(() => {
    admin = sample_festival()
    tab = invited("olu", :organizer).0.open_tab("/gates")
    tick(tab, ["Artists' Door", "Green Room", "Green Room"])
    press_despite(tab, :while_asking, () => switch_gate(admin, "Green Room"))
    expect not gate_named(admin, "Artists' Door").is_closed
    expect tab.is_visible("1 crew will be cut off.")
  })
}

// ## What doesn't

test "renaming a ticked gate doesn't hold up the press" with scenarios, test_tabs {
  play(() => {
    admin = sample_with_wristbands()
    tab = invited("olu", :organizer).0.open_tab("/gates")
    tick(tab, ["Pit Steps", "Checkpoint"])
    rename_gate(admin, "Checkpoint", "Barrier")
    wait(2s)
    expect named_as_ticked(tab) == ["Barrier", "Pit Steps"]
    confirm(tab, "Close")
    expect closed_gates(admin) == ["Barrier", "Pit Steps", "Yard Gate"]
    expect recorded(admin)[0] == "closed Barrier, Pit Steps"
  })
}

test "a change to a gate that isn't ticked, or no longer is, holds nothing up"
    with scenarios, test_tabs {
  play(() => {
    admin = sample_festival()
    tab = invited("olu", :organizer).0.open_tab("/gates")
    tick(tab, ["Checkpoint"])
    switch_gate(admin, "Checkpoint")
    wait(2s)
    tab.click("Clear ticks")
    tick(tab, ["Pit Steps"])
    switch_gate(admin, "Pyro Hatch")
    wait(2s)
    tick(tab, ["Pyro Hatch"])
    confirm(tab, "Close")
    expect recorded(admin)[0] == "closed Pit Steps"
  })
}

test "a gate that's unticked after another organizer has closed it doesn't hold up the others"
    with scenarios, test_tabs {
  is_cleared = each(false, true)
  play(() => {
    admin = sample_with_wristbands()
    tab = invited("olu", :organizer).0.open_tab("/gates")
    tick(tab, ["Pit Steps", "Checkpoint"])
    switch_gate(admin, "Checkpoint")
    wait(2s)
    expect named_as_ticked(tab) == ["Checkpoint", "Pit Steps"]
    if is_cleared {
      tab.click("Clear ticks")
      tick(tab, ["Pit Steps"])
    } else {
      tab.click("Tick Checkpoint")
    }

    wait(1m)
    confirm(tab, "Close")
    expect recorded(admin)[0] == "closed Pit Steps"
  })
}

// ## Any mix of them, against a plain model

// One organizer ticks gates and presses, at random, while another switches and deletes them.
type Step = tick | clear | rival_switches | rival_deletes | press | press_as_rival_switches

// `unnoticed` has the gates that changed while they were ticked, until they're unticked or a press
// is refused. A deleted gate can't be unticked, so it stays for as long as any tick does.
data Desk {
  festival: Festival,
  tab: BrowserTab,
  ticked: List<GateId> = [],
  unnoticed: List<GateId> = [],
}

fn Desk.make(edit self, step: Step, id: GateId, is_closed: Bool) {
  match step {
    :tick => {
      @tab.click("Tick {@festival.grounds.gates[id].name}")
      if @ticked.has(id) { @ticked.retain(it => it != id) } else { @ticked.push(id) }
      @unnoticed.retain(it => it != id)
    }
    :clear => if not @ticked.is_empty() {
      @tab.click("Clear ticks")
      @ticked.clear()
    }
    :rival_switches => @rival_switches(id)
    :rival_deletes => if @festival.grounds.gates.size > 3 {
      @festival.delete_gate(id)
      if @ticked.has(id) { @unnoticed.push(id) }
      @ticked.retain(it => it != id)
    }
    :press => @press(is_closed, none)
    :press_as_rival_switches => @press(is_closed, id)
  }

  if @ticked.is_empty() { @unnoticed.clear() }
  wait(2s)
}

fn Desk.rival_switches(edit self, id: GateId) {
  _ = @festival.switch(:gate(id))
  if @ticked.has(id) { @unnoticed.push(id) }
}

fn Desk.press(edit self, is_closed: Bool, rivals_gate: GateId?) {
  if @ticked.all(id => @festival.grounds.gates[id].is_closed == is_closed) { return }
  verb = if is_closed { "Close" } else { "Open" }
  @tab.set_network(:late_request(1s), only: "/_calls/several_gates/switch")
  @tab.click("{verb} gates")
  @tab.click("{verb} them")

  // A press that the page has refused already is over, so there's nothing to race with.
  if @unnoticed.is_empty() and rivals_gate is some(id) { @rival_switches(id) }
  wait(3s)
  expect (@tab.count(css("dialog")) == 1) == (not @unnoticed.is_empty())
  if @unnoticed.is_empty() {
    for id in replace(edit @ticked, []) {
      edit gate = @festival.grounds.gates[id]
      gate.is_closed = is_closed
    }
  } else {
    @tab.click("Cancel")
    @unnoticed.clear()
  }
}

test "a press is refused just when a gate has changed under its tick, and only once" (seed: u64)
    with scenarios, test_tabs {
  set_time_limit(2m)
  play(() => {
    var rng = random.new(seed), festival = Festival { admin: signed_in("admin") }
    (from, to) = (festival.add_zone(0), festival.add_zone(0))
    for _ in 0..5 { festival.add_gate(from, to, false) }
    var desk = Desk { festival, tab: invited("olu", :organizer).0.open_tab("/gates") }

    steps =
      Step.all[..] + List.filled(6, Step.tick) + [:rival_switches, :rival_switches, :press, :press]
    for _ in 0..80 {
      step = steps[rng.below(steps.size)]

      // As a person would, they often untick a gate that has changed.
      changed = desk.unnoticed.filter(id => desk.ticked.has(id))
      is_unticking = step is :tick and not changed.is_empty() and rng.below(3) > 0
      gates = if is_unticking { changed } else { desk.festival.grounds.gates.keys() }
      desk.make(step, gates[rng.below(gates.size)], rng.below(2) == 0)
      expect desk.tab.count(css(".ticked-gates li")) == desk.ticked.size
      expect desk.festival.admin.send(Server.festival.overview()).gates.map(it => it.is_closed)
        == desk.festival.grounds.gates.map((_, gate) => gate.is_closed)
    }
  })
}
