// The bar under the table of gates, which names those that are ticked.
import extra/text_order
import ../../src/festival { Overview }

pub view TickedGates(ids: [Int], overview: Overview, on.clear) {
  live gates = overview.gates
    .filter(gate => ids.has(gate.id))
    .sorted_by(gate => text_order.sort_key(gate.name))

  if @gates.is_empty() { return }
  <div class="card ticked-gates" role="group" aria-label="Ticked gates">
    <b>"{@gates.size.with_noun("gate", "gates")} ticked"</b>
    <ul class="zone-badges">
      for gate in @gates { <li><span class="badge">{gate.name}</span></li> }
    </ul>
    <div class="row">
      <button class="ghost" on.click={on.clear()}>"Clear ticks"</button>
    </div>
  </div>
}
