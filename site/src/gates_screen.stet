// The organizers' table of gates.
import fields
import icons { Icon }
import extra/data_table { column, DataTable }
import ../../share/jobs { use_gate }
import ../../src/advice { Lifeline }
import ../../src/festival { Overview, ShownGate }
import ./gate_ends { ends_in_words, GateEnds }
import ./gate_forms { NewGateDialog }
import ./parts { zone_names }
import ./shell { Shell }
import ./ticked_gates { TickedGates }
import ./ticks { gate_ticks }

data GateRow {
  id: Int,
  name: Text,
  joins: Text,
  direction: Text,
  status: Text,
  is_closed: Bool,
  crews: Int,
  cuts_off: Text?,
}

GateRow is fields.Fields

fn row_for(gate: ShownGate, overview: Overview, lifelines: [Lifeline]) -> GateRow {
  GateRow {
    id: gate.id,
    name: gate.name,
    joins: ends_in_words(gate, overview.zones),
    direction: if gate.is_one_way { "One-way" } else { "Two-way" },
    status: if gate.is_closed { "Closed" } else { "Open" },
    is_closed: gate.is_closed,
    crews: overview.crews.count(crew => use_gate(crew.jobs, gate.id)),
    cuts_off: if lifelines.first_where(it => it.gate == gate.id) is some(lifeline) {
      dependents(lifeline, overview)
    } else {
      none
    },
  }
}

// A crew that has several jobs is followed by those that it would lose.
fn dependents(lifeline: Lifeline, overview: Overview) -> Text {
  var names = List<Text>()
  for crew in overview.crews {
    lost = lifeline.jobs.filter(job => job.crew_id == crew.id).map(job => job.work)
    if lost.is_empty() { continue }
    name = crew.details.name
    names.push(
      if crew.jobs.size == 1 { name } else { "{name} ({zone_names(overview.zones, lost)})" }
    )
  }

  names.sorted().join(", ")
}

view GatesScreen() at "/gates" in Shell {
  live overview = await Server.festival.overview()
  live lifelines = await Server.advice.lifelines()
  live rows = @overview.gates.map(gate => row_for(gate, @overview, @lifelines))
  live columns = [
    column("name", "Gate"),
    column("joins", "Joins", cell_class: "wrap"),
    column("direction", "Direction", filter: true, cell_class: "wide-only"),
    column("status", "Status", filter: true, cell_class: "card-top"),
    column("crews", "Crews using it"),
    column("cuts_off", "Closing it cuts off", cell_class: "wrap"),
  ]
  live table = data_table.table(@rows, row => "{row.id}", @columns, default_sort: "name")
  var is_adding = false
  live ticks = gate_ticks(() => @overview.settings)

  <title>"Gates"</title>
  <header>
    <hgroup>
      <h1>"Gates"</h1>
      <p>
        "Choose a gate to close it, open it or change it. Tick several to close or open them together."
      </p>
    </hgroup>
    <button class="primary" disabled={@overview.zones.size < 2} on.click={@is_adding = true}>
      <Icon name={icons.plus}/>"Add gate"
    </button>
  </header>
  <DataTable table={@table} label="Gates" empty="There are no gates yet. Each joins two zones.">
    view cell(row, field) {
      match field {
        "name" => {
          <label class="tick">
            <input
              type="checkbox"
              aria-label="Tick {row.name}"
              checked={@ticks.current.any(gate => gate.id == row.id)}
              on.change={@ticks.set(row.id, checked)}
            />
          </label>
          <a class="row-link" href="/map?gate={row.id}">{row.name}</a>
        }
        "joins" => if @overview.gates.first_where(it => it.id == row.id) is some(gate) {
          <GateEnds gate={gate} zones={@overview.zones}/>
        }
        "status" => <span
          class="status"
          class.danger={row.is_closed}
          class.success={not row.is_closed}
        >
          {row.status}
        </span>
        else => "{@table.cell_text(row, field)}"
      }
    }
  </DataTable>
  <TickedGates ticks={@ticks} all_gates={@overview.gates}/>
  if @is_adding {
    <NewGateDialog zones={@overview.zones} on.close={@is_adding = false}/>
  }
}
