// One crew, as organizers see it.
import calls
import icons { Icon }
import router
import widgets/dialog
import ../../src/crews
import ../../src/festival { Overview, ShownCrew }
import ./crew_forms { EditCrewDialog }
import ./parts { zone_name }
import ./shell { Shell }
import ./wristband { CrewPlan }

view CrewScreen(id: Text) at "/crews/{id}" in Shell {
  live overview = await Server.festival.overview()

  if @overview.crews.first_where(it => it.id == id) is some(crew) {
    <title>{crew.details.name}</title>
    <CrewHeader crew={crew} overview={@overview}/>
    <CrewPlan crew={crew} zones={@overview.zones} gates={@overview.gates}/>
  } else {
    <h1>"That crew has been deleted."</h1>
    <a href="/crews">"See the other crews"</a>
  }
}

view CrewHeader(crew: ShownCrew, overview: Overview) {
  live details = crew.details
  live decision = calls.deciding_on(@details)
  live barred = @details.barred.map(id => zone_name(overview.zones, id))
  var is_editing = false

  action delete() {
    skip if running

    detail = "Its people keep their accounts, but will have no wristband."
    if await dialog.confirm(
      "Delete {@details.name}?",
      detail: detail,
      accept: "Delete",
      is_destructive: true,
    ) {
      await Server.crews.delete(crew.id, @decision.seen)
      router.push("/crews")
    }
  }

  <header>
    <hgroup>
      <h1>{@details.name}</h1>
      <p>
        "Starts from {zone_name(overview.zones, @details.start)}"
        " · Works in {zone_name(overview.zones, @details.work)}"
        if not @barred.is_empty() { " · Kept out of {@barred.join(", ")}" }
        if crew.score is some(score) { " · Total score {score}" }
      </p>
    </hgroup>
    <button on.click={@is_editing = true}><Icon name={icons.pencil}/>"Edit crew"</button>
    <button class="ghost" on.click={delete()}><Icon name={icons.trash}/>"Delete crew"</button>
  </header>
  if @is_editing {
    <EditCrewDialog crew={crew} zones={overview.zones} on.close={@is_editing = false}/>
  }
}
