// The organizers' main screen: the map, with a panel about whatever they've chosen on it.
import icons { Icon }
import ../../src/festival { Overview }
import ../../src/sample
import ../../src/take_backs
import ./arrange_map { ArrangeMap }
import ./crew_panels { CrewPanel, SummaryPanel }
import ./gate_forms { NewGateDialog }
import ./gate_panel { GatePanel }
import ./shell { Shell }
import ./site_map { Choice, SiteMap }
import ./take_back_parts { TakeBackLink }
import ./zone_forms { NewZoneDialog }
import ./zone_panel { ZonePanel }

// The choice is in the address, so that the tables can link to it.
view MapScreen(
  edit gate: Int? = none,
  edit zone: Int? = none,
  edit crew: Text? = none,
  edit job: Int? = none,
) at "/map" in Shell {
  live overview = await Server.festival.overview()
  live to_take_back = await Server.take_backs.count()
  live choice = choice_of(@gate, @zone, @crew)
  var is_arranging = false
  var is_adding_zone = false
  var is_adding_gate = false

  fn choose(next: Choice) {
    @gate = if next is :gate(id) { id } else { none }
    @zone = if next is :zone(id) { id } else { none }
    @crew = if next is :crew(id) { id } else { none }
    @job = none
  }

  <title>"Site map"</title>
  <header>
    <h1>"Site map"</h1>
    <div class="row">
      <TakeBackLink count={@to_take_back}/>
      if not @overview.zones.is_empty() {
        <button
          class={if @is_arranging { "primary" } else { "ghost" }}
          on.click={@is_arranging = not @is_arranging}
        >
          if @is_arranging { "Done arranging" } else { <Icon name={icons.move}/>"Arrange" }
        </button>
      }
      <button on.click={@is_adding_zone = true}><Icon name={icons.plus}/>"Add zone"</button>
      <button disabled={@overview.zones.size < 2} on.click={@is_adding_gate = true}>
        <Icon name={icons.plus}/>"Add gate"
      </button>
    </div>
  </header>
  if @overview.zones.is_empty() {
    <FirstSteps/>
  } else {
    <div class="control-room">
      <div>
        if @is_arranging {
          <ArrangeMap overview={@overview}/>
        } else {
          <SiteMap overview={@overview} choice={@choice} job={@job} on.choose={choose(value)}/>
        }
      </div>
      <aside class="card stack" aria-label="Details" tabindex="-1">
        <Panel overview={@overview} choice={@choice} job={edit @job} on.choose={choose(value)}/>
      </aside>
    </div>
  }
  if @is_adding_zone { <NewZoneDialog on.close={@is_adding_zone = false}/> }
  if @is_adding_gate {
    <NewGateDialog zones={@overview.zones} on.close={@is_adding_gate = false}/>
  }
}

fn choice_of(gate: Int?, zone: Int?, crew: Text?) -> Choice {
  if gate is some(id) { return :gate(id) }
  if zone is some(id) { return :zone(id) }
  if crew is some(id) { return :crew(id) }
  :nothing
}

// If what was chosen has been deleted, this goes back to the summary.
view Panel(overview: Overview, choice: Choice, edit job: Int?, on.choose: Choice) {
  if overview.gates.first_where(it => choice == :gate(it.id)) is some(gate) {
    <GatePanel key={gate.id} gate={gate} overview={overview} on.close={on.choose(:nothing)}/>
  } else if overview.zones.first_where(it => choice == :zone(it.id)) is some(zone) {
    <ZonePanel key={zone.id} zone={zone} overview={overview} on.close={on.choose(:nothing)}/>
  } else if overview.crews.first_where(it => choice == :crew(it.id)) is some(crew) {
    <CrewPanel crew={crew} job={edit @job} overview={overview} on.close={on.choose(:nothing)}/>
  } else {
    <SummaryPanel overview={overview}/>
  }
}

view FirstSteps() {
  <div class="empty">
    <Icon name={icons.map}/>
    <h2>"The field is empty"</h2>
    <p>
      "Add your zones, join them with gates, and say where each crew works. Their routes and wristbands follow by themselves."
    </p>
    <button class="primary" on.click={await Server.sample.load()}>"Load a sample festival"</button>
  </div>
}
