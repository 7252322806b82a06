// The two zones that a gate joins, with an arrow between them.
import ../../src/festival { ShownGate, ShownZone }
import ./parts { zone_name }

fn arrow_of(gate: ShownGate) -> Text {
  if gate.is_one_way { "→" } else { "↔" }
}

// This is only for searching and sorting. On a screen, right-to-left names would change sides.
pub fn ends_in_words(gate: ShownGate, zones: [ShownZone]) -> Text {
  "{zone_name(zones, gate.from)} {arrow_of(gate)} {zone_name(zones, gate.to)}"
}

pub view GateEnds(gate: ShownGate, zones: [ShownZone]) {
  <span class="gate-ends">
    <bdi class="from">{zone_name(zones, gate.from)}</bdi>
    " "
    <span class="onward">
      <span class="arrow">{arrow_of(gate)}</span>
      " "
      <bdi class="to">{zone_name(zones, gate.to)}</bdi>
    </span>
  </span>
}
