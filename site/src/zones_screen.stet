// The organizers' table of zones.
import fields
import icons { Icon }
import extra/data_table { column, DataTable }
import ../../src/festival { Overview, ShownZone }
import ./parts { heat_of, HeatBadge }
import ./shell { Shell }
import ./zone_forms { NewZoneDialog }

data ZoneRow { id: Int, name: Text, score: Int, heat: Text, gates: Int, is_off_limits: Bool }

ZoneRow is fields.Fields

fn row_for(zone: ShownZone, overview: Overview) -> ZoneRow {
  ZoneRow {
    id: zone.id,
    name: zone.name,
    score: zone.score,
    is_off_limits: zone.is_off_limits,
    heat: heat_of(zone.score).label,
    gates: overview.gates.count(gate => gate.from == zone.id or gate.to == zone.id),
  }
}

view ZonesScreen() at "/zones" in Shell {
  live overview = await Server.festival.overview()
  live rows = @overview.zones.map(zone => row_for(zone, @overview))
  live columns = [
    column("name", "Zone"),
    column("score", "Score"),
    column("heat", "Sensitivity", sortable: false, filter: true),
    column("gates", "Gates"),
  ]
  live table = data_table.table(@rows, row => "{row.id}", @columns, default_sort: "name")
  var is_adding = false

  <title>"Zones"</title>
  <header>
    <hgroup>
      <h1>"Zones"</h1>
      <p>"The higher a zone's score, the harder routes try to avoid it."</p>
    </hgroup>
    <button class="primary" on.click={@is_adding = true}>
      <Icon name={icons.plus}/>"Add zone"
    </button>
  </header>
  <DataTable table={@table} label="Zones" empty="There are no zones yet.">
    view cell(row, field) {
      match field {
        "name" => {
          <a class="row-link" href="/map?zone={row.id}">{row.name}</a>
          if row.is_off_limits { " " <span class="badge danger">"Off limits"</span> }
        }
        "heat" => <HeatBadge score={row.score}>{row.heat}</HeatBadge>
        else => "{@table.cell_text(row, field)}"
      }
    }
  </DataTable>
  if @is_adding { <NewZoneDialog on.close={@is_adding = false}/> }
}
