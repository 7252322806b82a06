// The map's panel about one gate.
import ../../src/festival { Overview, ShownGate }
import ./barrier_switch { BarrierSwitch }
import ./parts { joins, PanelHeader }

pub view GatePanel(gate: ShownGate, overview: Overview, on.close) {
  <PanelHeader title={gate.name} on.close={on.close()}>{joins(gate, overview.zones)}</PanelHeader>
  <div class="row">
    if gate.is_closed {
      <span class="badge danger">"Closed"</span>
    } else {
      <span class="badge success">"Open"</span>
    }
    <span class="badge">
      if gate.is_one_way { "One-way" } else { "Two-way" }
    </span>
  </div>
  <BarrierSwitch barrier={:gate(gate.id)} name={gate.name}/>
}
