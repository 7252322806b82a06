// The first screen. A crew member's has their wristband, and an organizer goes on to the map.
import icons { Icon }
import router
import widgets/relative_time { RelativeTime }
import ../../src/account
import ../../src/wristbands { Pass }
import ./band_notices { BandAdvice }
import ./job_parts { job_to_show }
import ./parts { zone_names }
import ./route_map { RouteMap }
import ./shell { Shell }
import ./wristband { CrewPlan }

view HomeScreen() at "/" in Shell {
  live is_organizer = await Server.account.is_staff()
  live pass = await Server.wristbands.mine()

  task send_organizers_on {
    run while @is_organizer

    router.replace("/map")
  }

  <title>"Your wristband"</title>
  if @is_organizer { return }
  if @pass is some(own) {
    <OwnPass pass={own}/>
  } else {
    <div class="empty">
      <Icon name={icons.hard_hat}/>
      <h1>"You aren't in a crew yet"</h1>
      <p>
        "Ask an organizer to add you. Your wristband and route will show here as soon as they do."
      </p>
    </div>
  }
}

view OwnPass(pass: Pass) {
  live crew = pass.crew
  var chosen: Int? = none
  live shown = job_to_show(@crew, @chosen)

  <hgroup>
    <h1>"Your wristband"</h1>
    <p>
      "{@crew.details.name} works in {zone_names(pass.zones, @crew.details.jobs)}. Route updated "
      <RelativeTime at={@crew.planned_at} is_past={true}/>
      "."
    </p>
  </hgroup>
  <div class="pass">
    <div class="stack">
      <CrewPlan
        crew={@crew}
        shown={@shown}
        zones={pass.zones}
        gates={pass.gates}
        on.choose={@chosen = value}
      >
        <BandAdvice band={@crew.band}/>
      </CrewPlan>
      if @shown.plan is :cut_off(_) {
        <p class="muted">
          "The organizers can see this too. Your route will show here as soon as there is one."
        </p>
      }
    </div>
    <RouteMap crew={@crew} job={@shown} zones={pass.zones} gates={pass.gates}/>
  </div>
}
