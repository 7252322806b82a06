// The organizers' table of zones.
import fields
import extra/data_table { DataTable }
import ../../src/zones
import ./layout { Field }
import ./shell { Shell }

data ZoneRow { id: Int, name: Text, score: Int }

ZoneRow is fields.Fields

view ZonesScreen() at "/zones" in Shell {
  live all_zones = await Server.zones.list()
  live rows = @all_zones.map(zone => ZoneRow { id: zone.id, name: zone.name, score: zone.score })
  live columns = [data_table.column("name", "Zone"), data_table.column("score", "Score")]
  live table = data_table.table(@rows, row => "{row.id}", @columns, default_sort: "name")

  <title>"Zones"</title>
  <h1>"Zones"</h1>
  <form
    class="row"
    on.submit={
      _ = await Server.zones.add(form)
      form.reset()
    }
  >
    <Field label="Name" name="name" required/>
    <Field label="Sensitivity score" name="score" type="number" required/>
    <button class="primary">"Add zone"</button>
  </form>
  <DataTable table={@table} label="Zones" empty="There are no zones yet."/>
}
