// One organizer ticks gates and presses, at random, while another switches and deletes them.
import random
import test_tabs { BrowserTab, css, wait }
import server/scenarios
import ./account { signed_in }
import ./festival
import ./grounds { GateId }
import ./main { play }
import ./plain_festival { Festival }
import ./scenes { invited }

type Step = tick | clear | rival_switches | rival_deletes | press | press_as_rival_switches

// `unnoticed` has the gates that changed while they were ticked, until they're unticked or a press
// is refused. A deleted gate can't be unticked, so it stays for as long as any tick does.
data Desk {
  festival: Festival,
  tab: BrowserTab,
  ticked: List<GateId> = [],
  unnoticed: List<GateId> = [],
}

fn Desk.make(edit self, step: Step, id: GateId, is_closed: Bool) {
  match step {
    :tick => {
      @tab.click("Tick {@festival.grounds.gates[id].name}")
      if @ticked.has(id) { @ticked.retain(it => it != id) } else { @ticked.push(id) }
      @unnoticed.retain(it => it != id)
    }
    :clear => if not @ticked.is_empty() {
      @tab.click("Clear ticks")
      @ticked.clear()
    }
    :rival_switches => @rival_switches(id)
    :rival_deletes => if @festival.grounds.gates.size > 3 {
      @festival.delete_gate(id)
      if @ticked.has(id) { @unnoticed.push(id) }
      @ticked.retain(it => it != id)
    }
    :press => @press(is_closed, none)
    :press_as_rival_switches => @press(is_closed, id)
  }

  if @ticked.is_empty() { @unnoticed.clear() }
  wait(2s)
}

fn Desk.rival_switches(edit self, id: GateId) {
  _ = @festival.switch(:gate(id))
  if @ticked.has(id) { @unnoticed.push(id) }
}

fn Desk.press(edit self, is_closed: Bool, rivals_gate: GateId?) {
  if @ticked.all(id => @festival.grounds.gates[id].is_closed == is_closed) { return }
  verb = if is_closed { "Close" } else { "Open" }
  @tab.set_network(:late_request(1s), only: "/_calls/several_gates/switch")
  @tab.click("{verb} gates")
  @tab.click("{verb} them")

  // A press that the page has refused already is over, so there's nothing to race with.
  if @unnoticed.is_empty() and rivals_gate is some(id) { @rival_switches(id) }
  wait(3s)
  expect (@tab.count(css("dialog")) == 1) == (not @unnoticed.is_empty())
  if @unnoticed.is_empty() {
    for id in replace(edit @ticked, []) {
      edit gate = @festival.grounds.gates[id]
      gate.is_closed = is_closed
    }
  } else {
    @tab.click("Cancel")
    @unnoticed.clear()
  }
}

test "a press is refused just when a gate has changed under its tick, and only once" (seed: u64)
    with scenarios, test_tabs {
  set_time_limit(2m)
  play(() => {
    var rng = random.new(seed), festival = Festival { admin: signed_in("admin") }
    (from, to) = (festival.add_zone(0), festival.add_zone(0))
    for _ in 0..5 { festival.add_gate(from, to, false) }
    var desk = Desk { festival, tab: invited("olu", :organizer).0.open_tab("/gates") }

    steps =
      Step.all[..] + List.filled(6, Step.tick) + [:rival_switches, :rival_switches, :press, :press]
    for _ in 0..80 {
      step = steps[rng.below(steps.size)]

      // As a person would, they often untick a gate that has changed.
      changed = desk.unnoticed.filter(id => desk.ticked.has(id))
      is_unticking = step is :tick and not changed.is_empty() and rng.below(3) > 0
      gates = if is_unticking { changed } else { desk.festival.grounds.gates.keys() }
      desk.make(step, gates[rng.below(gates.size)], rng.below(2) == 0)
      expect desk.tab.count(css(".ticked-gates li")) == desk.ticked.size
      expect desk.festival.admin.send(Server.festival.overview()).gates.map(it => it.is_closed)
        == desk.festival.grounds.gates.map((_, gate) => gate.is_closed)
    }
  })
}
