// The bar under the table of gates, which names those that are ticked and closes or opens them.
import calls { Seen }
import extra/text_order
import ../../src/festival { Overview, ShownGate }
import ../../src/rerouting { Loss }
import ../../src/several_gates { GateSetting }
import ./effects { announce, EffectList, Outlook }
import ./parts { FormButtons, FormDialog }

table Move | verb: Str | state: Str | is_closed: Bool {
  close    | "Close"   | "closed"   | true
  open     | "Open"    | "open"     | false
}

// `ticked` has each gate as it stood when it was ticked, or when a press was last refused.
pub view TickedGates(ticked: List<GateSetting>, overview: Overview, on.clear, on.refuse) {
  live ids = ticked.map(gate => gate.id)
  live gates = overview.gates
    .filter(gate => @ids.has(gate.id))
    .sorted_by(gate => text_order.sort_key(gate.name))
  live settings = overview.settings.filter(gate => @ids.has(gate.id))
  live decision = calls.deciding_on(@settings)

  // The decision remembers a change even once its gate is unticked, so it's only asked if one of
  // those that are still ticked has changed.
  live is_unchanged = ticked.all(gate => @settings.has(gate))

  // allow(unchecked-edit): a refresh doesn't change `ticked`.
  live seen = if @is_unchanged { Seen.of(ticked) } else { @decision.seen }
  var asking: Move? = none

  if not @gates.is_empty() {
    <div class="card ticked-gates" role="group" aria-label="Ticked gates">
      <b>"{@gates.size.with_noun("gate", "gates")} ticked"</b>
      <ul class="zone-badges">
        for gate in @gates { <li><span class="badge">{gate.name}</span></li> }
      </ul>
      <div class="row">
        for move in Move.all if @gates.any(gate => gate.is_closed != move.is_closed) {
          <button on.click={@asking = move}>"{move.verb} gates"</button>
        }
        <button class="ghost" on.click={on.clear()}>"Clear ticks"</button>
      </div>
    </div>
  }
  if @asking is some(move) {
    <Confirmation
      move={move}
      gates={@gates}
      seen={@seen}
      on.close={@asking = none}
      on.done={
        @asking = none
        on.clear()
      }
      on.refuse={on.refuse()}
    />
  }
}

// The forecast plans every crew, so it's asked for here and not at each tick.
view Confirmation(
  move: Move,
  gates: [ShownGate],
  seen: Seen<List<GateSetting>>,
  on.close,
  on.done,
  on.refuse,
) {
  live changing = gates.filter(gate => gate.is_closed != move.is_closed)
  live left_alone = gates.filter(gate => gate.is_closed == move.is_closed)
  live forecast = Server.several_gates.forecast(gates.map(gate => gate.id), move.is_closed)
  live losses: List<Loss> = @forecast?.losses else []
  live decision = calls.deciding_on(@losses)

  <FormDialog title="{move.verb} the ticked gates" on.close={on.close()}>
    <form
      on.submit={
        news = "{@changing.size.with_noun("gate is", "gates are")} now {move.state}."
        effects = await Server.several_gates.switch(seen, move.is_closed, @decision.seen) catch e {
          if e.kind is :invalid { await on.refuse() }
          fail e
        }

        announce(news, effects)
        await on.done()
      }
    >
      <div class="stack joint-forecast" role="group" aria-label="Forecast" tabindex="0">
        if @changing.is_empty() {
          <p class="alert">"No ticked gate is left to {move.name}."</p>
        } else {
          <p><b>"To {move.name}: "</b>{names_of(@changing)}</p>
        }
        if not @left_alone.is_empty() {
          <p class="muted">"Already {move.state}: {names_of(@left_alone)}"</p>
        }
        if @forecast is some(found) {
          <Outlook effects={found.effects}/>
          <EffectList effects={found.effects}/>
        } else {
          <p class="muted" aria-busy="true">"Working out who this affects…"</p>
        }
      </div>
      <FormButtons
        verb="{move.verb} them"
        is_waiting={@forecast is none or @changing.is_empty()}
        on.cancel={on.close()}
      />
    </form>
  </FormDialog>
}

fn names_of(gates: [ShownGate]) -> Text { gates.map(gate => Text(gate.name)).join(", ") }
