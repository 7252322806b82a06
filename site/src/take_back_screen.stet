// The organizers' table of wristbands to take back.
import calls
import fields
import icons { Icon }
import extra/data_table { column, DataTable }
import ../../src/take_backs { Listed }
import ./shell { Shell }
import ./take_back_parts { why_listed }

data TakeBackRow { id: Text, wearer: Text, why: Text, zone_names: Text }

TakeBackRow is fields.Fields

fn row_for(entry: Listed) -> TakeBackRow {
  TakeBackRow {
    id: entry.id,
    wearer: entry.wearer,
    why: why_listed(entry.reason, entry.crew),
    zone_names: entry.zones.map(zone => zone.name).join(", "),
  }
}

view TakeBackScreen() at "/take-back" in Shell {
  live entries = await Server.take_backs.list()
  live columns = [
    column("wearer", "Whose"),
    column("why", "Why", cell_class: "wrap"),
    column("zone_names", "Zones as printed", sortable: false, cell_class: "wrap wristband-cell"),
    data_table.actions_column("Actions", width: 180),
  ]
  live table =
    data_table.table(@entries.map(row_for), row => row.id, @columns, default_sort: "wearer")

  <title>"Wristbands to take back"</title>
  <header>
    <hgroup>
      <h1>"Wristbands to take back"</h1>
      <p>"These should no longer be worn, but a steward would still let them through."</p>
    </hgroup>
  </header>
  <DataTable table={@table} label="Wristbands to take back" empty="There are none to take back.">
    view cell(row, field) {
      entry = @entries.first_where(it => it.id == row.id) else return
      match field {
        "zone_names" => <ul class="zone-badges">
          for zone in entry.zones key zone.id { <li><span class="badge">{zone.name}</span></li> }
        </ul>
        "actions" => <MarkButton key={entry.id} entry={entry}/>
        else => "{@table.cell_text(row, field)}"
      }
    }
  </DataTable>
}

view MarkButton(entry: Listed) {
  live decision = calls.deciding_on(entry)

  <button
    class="small"
    aria-label="Mark as taken back: {entry.wearer}"
    on.click={await Server.take_backs.mark(@decision.seen)}
  >
    <Icon name={icons.check}/>"Mark as taken back"
  </button>
}
