// Which gates an organizer has ticked, and when a press on them is refused.
//
// It's refused if either of these has changed since they last looked, as they may not know what it
// would now do:
// - a ticked gate, by being switched or deleted
// - the jobs that would be lost.
// The page checks for a change that it has drawn, and the server for one that it hasn't had yet.
// Either refusal counts as looking again at both, so the next press can go through.
//
// Other buttons leave this to `calls.deciding_on`. That can't be made to forget a change, as it
// would have to once a gate is unticked, or a press has been refused for the other reason.
import calls { Seen }
import extra/data_table/selection
import ../../share/crew_effects { Effect, Loss }
import ../../src/several_gates { GateSetting }

// `settings` is a function so that it has the answer that comes with a refusal, before that's
// drawn.
pub helper gate_ticks(settings: fn() -> List<GateSetting>) {
  // The table's own selection won't do, since a search or a filter clears it.
  var picks = selection.empty<GateSetting>()

  // The ticked gates as the organizer last saw them, and as they are. A deleted one is only in the
  // first, so it shows no tick, and counts as changed.
  pub live seen = @picks.picked.values()
  pub live current = settings().filter(gate => @picks.picked.has("{gate.id}"))

  pub fn set(id: Int, is_ticked: Bool) {
    if @current.is_empty() { clear() }  // With no tick showing, they're starting afresh.
    @picks.set(as_rows(settings().filter(gate => gate.id == id)), is_ticked)
  }

  pub fn clear() { @picks = selection.empty() }

  pub fn look_again() {
    rows = as_rows(@current)
    clear()
    @picks.set(rows, true)
  }
}

fn as_rows(gates: [GateSetting]) -> List<(Text, GateSetting)> {
  gates.map(gate => ("{gate.id}", gate))
}

// Closing the ticked gates, or opening them, from the first forecast to the press that's accepted.
pub helper joint_switch(ticks: gate_ticks, is_closed: Bool) {
  pub live forecast = Server.several_gates.forecast(ticks.current.map(gate => gate.id), is_closed)

  // Each different list of losses that has been shown since the organizer last looked.
  var warnings = Set<List<Loss>>()

  task note_warning {
    restart on @forecast

    if @forecast is some(shown) { _ = @warnings.add(shown.losses) }
  }

  pub fn press() -> List<Effect> {
    await send() catch e {
      if e.kind is :invalid {
        ticks.look_again()
        @warnings.retain(losses => losses == @forecast?.losses)
      }

      fail e
    }
  }

  fn send() -> List<Effect> {
    if @warnings.size > 1 or not ticks.seen.all(gate => ticks.current.has(gate)) {
      await Server.refresh()  // so that they look again at the newest, as after any refusal
      fail calls.invalid(
        "That wasn't saved, because this has changed since you opened it. Please check it and try again."
      )
    }

    losses: List<Loss> = @forecast?.losses else []

    // allow(unchecked-edit): what a refresh has changed is refused just above.
    await Server.several_gates.switch(Seen.of(ticks.seen), is_closed, Seen.of(losses))
  }
}
