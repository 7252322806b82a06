// The two zones that a gate joins, with an arrow between them.
import ../../src/festival { ShownGate, ShownZone }
import ./parts { zone_name }

pub data Ends { from: Text, arrow: Text, to: Text }

pub fn ends_of(gate: ShownGate, zones: [ShownZone]) -> Ends {
  Ends {
    from: zone_name(zones, gate.from),
    arrow: if gate.is_one_way { "→" } else { "↔" },
    to: zone_name(zones, gate.to),
  }
}

// This is for searching and sorting. Draw `GateEnds` to show it.
pub fn Ends.in_words(self) -> Text { "{@from} {@arrow} {@to}" }

pub view GateEnds(ends: Ends) {
  <span class="gate-ends">
    <span class="from">{ends.from}</span>
    " "
    <span class="onward"><span class="arrow">{ends.arrow}</span>" "<span class="to">{ends.to}</span></span>
  </span>
}
