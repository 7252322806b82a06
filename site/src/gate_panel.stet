// The map's panel about one gate.
import calls
import ../../src/festival { Overview, ShownGate }
import ../../src/gates { GateDetails }
import ./barrier_switch { BarrierSwitch }
import ./gate_ends { GateEnds }
import ./gate_forms { EditGateDialog }
import ./parts { EditButtons, PanelHeader }

pub view GatePanel(gate: ShownGate, overview: Overview, on.close) {
  live details = GateDetails {
    name: gate.name,
    from: gate.from,
    to: gate.to,
    is_one_way: gate.is_one_way,
  }

  live decision = calls.deciding_on(@details)
  var is_editing = false

  <PanelHeader title={gate.name} on.close={on.close()}>
    <GateEnds gate={gate} zones={overview.zones}/>
  </PanelHeader>
  <div class="row">
    if gate.is_closed {
      <span class="badge danger">"Closed"</span>
    } else {
      <span class="badge success">"Open"</span>
    }
    <span class="badge">
      if gate.is_one_way { "One-way" } else { "Two-way" }
    </span>
  </div>
  <BarrierSwitch barrier={:gate(gate.id)} name={gate.name}/>
  <EditButtons
    kind="gate"
    name={gate.name}
    on.edit={@is_editing = true}
    on.delete={await Server.gates.delete(gate.id, @decision.seen)}
  />
  if @is_editing {
    <EditGateDialog
      id={gate.id}
      details={@details}
      zones={overview.zones}
      on.close={@is_editing = false}
    />
  }
}
