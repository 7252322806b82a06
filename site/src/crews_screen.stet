// The organizers' table of crews and their wristbands.
import fields
import icons { Icon }
import extra/data_table { column, DataTable, FilterOption }
import ../../src/festival { Overview, ShownCrew }
import ../../src/take_backs
import ./band_notices { Standing, standing_of }
import ./crew_forms { NewCrewDialog }
import ./parts { zone_name, ZoneBadges }
import ./shell { Shell }
import ./take_back_parts { TakeBackLink }
import ./wristband { why_cut_off }

data CrewRow {
  id: Text,
  name: Text,
  work: Text,
  zone_ids: List<Int>,
  zone_names: Text,  // so that a search finds the crews that may enter a zone
  problem: Text?,
  score: Int?,
  standing: Standing,
}

CrewRow is fields.Fields

fn row_for(crew: ShownCrew, overview: Overview) -> CrewRow {
  CrewRow {
    id: crew.id,
    name: crew.details.name,
    work: zone_name(overview.zones, crew.details.jobs[0]),
    zone_ids: crew.wristband,
    zone_names: crew.wristband.map(id => zone_name(overview.zones, id)).join(", "),
    problem: if crew.jobs[0].plan is :cut_off(obstacle) {
      why_cut_off(obstacle, crew, overview.zones)
    } else {
      none
    },
    score: crew.score,
    standing: standing_of(crew),
  }
}

view CrewsScreen() at "/crews" in Shell {
  live overview = await Server.festival.overview()
  live to_take_back = await Server.take_backs.count()
  live rows = @overview.crews.map(crew => row_for(crew, @overview))
  live standings = Standing.all.map(it => FilterOption { value: it.name, label: it.label })
  live columns = [
    column("name", "Crew"),
    column("work", "Works in"),
    column("zone_names", "Wristband", sortable: false, cell_class: "wrap wristband-cell"),
    column("score", "Score"),
    column("standing", "Status", options: @standings, cell_class: "card-top"),
  ]
  live table = data_table.table(@rows, row => row.id, @columns, default_sort: "name")
  var is_adding = false

  <title>"Crews"</title>
  <header>
    <hgroup>
      <h1>"Crews"</h1>
      <p>"Each wristband has just the zones on the crew's way in and out."</p>
    </hgroup>
    <TakeBackLink count={@to_take_back}/>
    <a class="button" href="/wristbands"><Icon name={icons.printer}/>"Print wristbands"</a>
    <button class="primary" disabled={@overview.zones.is_empty()} on.click={@is_adding = true}>
      <Icon name={icons.plus}/>"Add crew"
    </button>
  </header>
  <DataTable
    table={@table}
    label="Crews"
    empty="There are no crews yet. Each needs a zone to work in."
  >
    view cell(row, field) {
      match field {
        "name" => <a class="row-link" href="/crews/{row.id}">{row.name}</a>
        "zone_names" if row.problem is some(problem) => <span class="danger">{problem}</span>
        "zone_names" => <ZoneBadges ids={row.zone_ids} zones={@overview.zones}/>
        "standing" => <span class="status {row.standing.tone}">{row.standing.label}</span>
        else => "{@table.cell_text(row, field)}"
      }
    }
  </DataTable>
  if @is_adding {
    <NewCrewDialog zones={@overview.zones} on.close={@is_adding = false}/>
  }
}
