// The organizers' table of crews and their wristbands.
import fields
import icons { Icon }
import extra/data_table { column, DataTable, FilterOption }
import ../../src/festival { Overview, ShownCrew }
import ../../src/take_backs
import ./band_notices { Standing, standing_of }
import ./crew_forms { NewCrewDialog }
import ./job_parts { is_partly_cut_off, problems_of }
import ./parts { zone_names, ZoneBadges }
import ./shell { Shell }
import ./take_back_parts { TakeBackLink }

data CrewRow {
  id: Text,
  name: Text,
  work: Text,
  zone_ids: List<Int>,
  zone_names: Text,  // so that a search finds the crews that may enter a zone
  problems: List<Text>,
  score: Int?,
  standing: Standing,
  is_partly_cut_off: Bool,
}

CrewRow is fields.Fields

fn row_for(crew: ShownCrew, overview: Overview) -> CrewRow {
  CrewRow {
    id: crew.id,
    name: crew.details.name,
    work: zone_names(overview.zones, crew.details.jobs),
    zone_ids: crew.wristband,
    zone_names: zone_names(overview.zones, crew.wristband),
    problems: problems_of(crew, overview.zones),
    score: crew.score,
    standing: standing_of(crew),
    is_partly_cut_off: is_partly_cut_off(crew),
  }
}

view CrewsScreen() at "/crews" in Shell {
  live overview = await Server.festival.overview()
  live to_take_back = await Server.take_backs.count()
  live rows = @overview.crews.map(crew => row_for(crew, @overview))
  live standings = Standing.all.map(it => FilterOption { value: it.name, label: it.label })
  live columns = [
    column("name", "Crew"),
    column("work", "Works in", cell_class: "wrap"),
    column("zone_names", "Wristband", sortable: false, cell_class: "wrap wristband-cell"),
    column("score", "Score"),
    column("standing", "Status", options: @standings, cell_class: "card-top"),
  ]
  live table = data_table.table(@rows, row => row.id, @columns, default_sort: "name")
  var is_adding = false

  <title>"Crews"</title>
  <header>
    <hgroup>
      <h1>"Crews"</h1>
      <p>"Each wristband has just the zones on the crew's ways in and out."</p>
    </hgroup>
    <TakeBackLink count={@to_take_back}/>
    <a class="button" href="/wristbands"><Icon name={icons.printer}/>"Print wristbands"</a>
    <button class="primary" disabled={@overview.zones.is_empty()} on.click={@is_adding = true}>
      <Icon name={icons.plus}/>"Add crew"
    </button>
  </header>
  <DataTable
    table={@table}
    label="Crews"
    empty="There are no crews yet. Each needs a zone to work in."
  >
    view cell(row, field) {
      match field {
        "name" => <a class="row-link" href="/crews/{row.id}">{row.name}</a>
        "zone_names" => {
          if not row.zone_ids.is_empty() {
            <ZoneBadges ids={row.zone_ids} zones={@overview.zones}/>
          }
          for i, problem in row.problems key i { <div class="danger">{problem}</div> }
        }
        "standing" => {
          <span class="status {row.standing.tone}">{row.standing.label}</span>
          if row.is_partly_cut_off { " " <span class="badge danger">"Partly cut off"</span> }
        }
        else => "{@table.cell_text(row, field)}"
      }
    }
  </DataTable>
  if @is_adding {
    <NewCrewDialog zones={@overview.zones} on.close={@is_adding = false}/>
  }
}
