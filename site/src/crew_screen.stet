// One crew, as organizers see it.
import calls
import router
import ../../src/better_order
import ../../src/crews
import ../../src/festival { Overview, ShownCrew }
import ../../src/people
import ./band_notices { HandOut }
import ./crew_forms { EditCrewDialog }
import ./crew_panels { Remedies }
import ./crew_people { CrewPeople }
import ./job_parts { job_to_show }
import ./order_offer { OrderOffer }
import ./parts { EditButtons, zone_name, zone_names }
import ./route_map { RouteMap }
import ./shell { Shell }
import ./wristband { CrewPlan }

view CrewScreen(id: Text) at "/crews/{id}" in Shell {
  live overview = await Server.festival.overview()
  live everyone = await Server.people.list()
  live offer = await Server.better_order.offer(id)
  var chosen: Int? = none

  if @overview.crews.first_where(it => it.id == id) is some(crew) {
    shown = job_to_show(crew, @chosen)
    <title>{crew.details.name}</title>
    <CrewHeader crew={crew} overview={@overview}/>
    if @offer is some(offer) {
      <OrderOffer crew_id={crew.id} offer={offer} zones={@overview.zones}/>
    }
    <div class="pass">
      <div class="stack">
        <CrewPlan
          crew={crew}
          shown={shown}
          zones={@overview.zones}
          gates={@overview.gates}
          on.choose={@chosen = value}
        >
          <HandOut crew={crew} zones={@overview.zones}/>
        </CrewPlan>
        <Remedies crew={crew} zones={@overview.zones}/>
      </div>
      <div class="stack">
        <RouteMap crew={crew} job={shown} zones={@overview.zones} gates={@overview.gates}/>
        <CrewPeople crew_id={crew.id} everyone={@everyone}/>
      </div>
    </div>
  } else {
    <h1>"That crew has been deleted."</h1>
    <a href="/crews">"See the other crews"</a>
  }
}

view CrewHeader(crew: ShownCrew, overview: Overview) {
  live details = crew.details
  live decision = calls.deciding_on(@details)
  live barred = @details.barred.map(id => zone_name(overview.zones, id))
  var is_editing = false

  <header>
    <hgroup>
      <h1>{@details.name}</h1>
      <p>
        "Starts from {zone_name(overview.zones, @details.start)}"
        " · Works in {zone_names(overview.zones, @details.jobs)}"
        if not @barred.is_empty() { " · Kept out of {@barred.join(", ")}" }
        if crew.score is some(score) { " · Total score {score}" }
      </p>
    </hgroup>
    <EditButtons
      kind="crew"
      name={@details.name}
      on.edit={@is_editing = true}
      on.delete={
        await Server.crews.delete(crew.id, @decision.seen)
        router.push("/crews")
      }
    />
  </header>
  if @is_editing {
    <EditCrewDialog crew={crew} zones={overview.zones} on.close={@is_editing = false}/>
  }
}
