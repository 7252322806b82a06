// The bar under the table of gates, which names those that are ticked and closes or opens them.
// ticks.stet says when that's refused.
import extra/text_order
import ../../src/festival { ShownGate }
import ./effects { announce, EffectList, Outlook }
import ./parts { FormButtons, FormDialog }
import ./ticks { gate_ticks, joint_switch }

table Move | verb: Str | state: Str | is_closed: Bool {
  close    | "Close"   | "closed"   | true
  open     | "Open"    | "open"     | false
}

pub view TickedGates(ticks: gate_ticks, all_gates: [ShownGate]) {
  live gates = all_gates
    .filter(gate => ticks.current.any(it => it.id == gate.id))
    .sorted_by(gate => text_order.sort_key(gate.name))
  var asking: Move? = none

  if not @gates.is_empty() {
    <div class="card ticked-gates" role="group" aria-label="Ticked gates">
      <b>"{@gates.size.with_noun("gate", "gates")} ticked"</b>
      <ul class="zone-badges">
        for gate in @gates { <li><span class="badge">{gate.name}</span></li> }
      </ul>
      <div class="row">
        for move in Move.all if @gates.any(gate => gate.is_closed != move.is_closed) {
          <button on.click={@asking = move}>"{move.verb} gates"</button>
        }
        <button class="ghost" on.click={ticks.clear()}>"Clear ticks"</button>
      </div>
    </div>
  }
  if @asking is some(move) {
    <Confirmation move={move} gates={@gates} ticks={ticks} on.close={@asking = none}/>
  }
}

// The forecast plans every crew, so it's asked for here and not at each tick.
view Confirmation(move: Move, gates: [ShownGate], ticks: gate_ticks, on.close) {
  live changing = gates.filter(gate => gate.is_closed != move.is_closed)
  live left_alone = gates.filter(gate => gate.is_closed == move.is_closed)
  live change = joint_switch(ticks, move.is_closed)

  <FormDialog title="{move.verb} the ticked gates" on.close={on.close()}>
    <form
      on.submit={
        news = "{@changing.size.with_noun("gate is", "gates are")} now {move.state}."
        announce(news, await @change.press())
        ticks.clear()
        await on.close()
      }
    >
      <div class="stack joint-forecast" role="group" aria-label="Forecast" tabindex="0">
        if @changing.is_empty() {
          <p class="alert">"No ticked gate is left to {move.name}."</p>
        } else {
          <p><b>"To {move.name}: "</b>{names_of(@changing)}</p>
        }
        if not @left_alone.is_empty() {
          <p class="muted">"Already {move.state}: {names_of(@left_alone)}"</p>
        }
        if @change.forecast is some(found) {
          <Outlook effects={found.effects}/>
          <EffectList effects={found.effects}/>
        } else {
          <p class="muted" aria-busy="true">"Working out who this affects…"</p>
        }
      </div>
      <FormButtons
        verb="{move.verb} them"
        is_waiting={@change.forecast is none or @changing.is_empty()}
        on.cancel={on.close()}
      />
    </form>
  </FormDialog>
}

fn names_of(gates: [ShownGate]) -> Text { gates.map(gate => Text(gate.name)).join(", ") }
