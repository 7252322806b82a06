// The first screen. A crew member's has their wristband, and an organizer goes on to the map.
import icons { Icon }
import router
import widgets/relative_time { RelativeTime }
import ../../src/account
import ../../src/wristbands { Pass }
import ./band_notices { BandAdvice, OldBandNotice }
import ./job_parts { is_cut_off, job_to_show }
import ./parts { zone_names }
import ./route_map { RouteMap }
import ./shell { Shell }
import ./wristband { CrewPlan }

view HomeScreen() at "/" in Shell {
  live is_organizer = await Server.account.is_staff()
  live pass = await Server.wristbands.mine()
  live has_old_one = await Server.wristbands.has_old_one()

  task send_organizers_on {
    run while @is_organizer

    router.replace("/map")
  }

  <title>"Your wristband"</title>
  if @is_organizer { return }
  if @pass is some(own) {
    <OwnPass pass={own} has_old_one={@has_old_one}/>
  } else {
    if @has_old_one { <OldBandNotice is_another_shown={false}/> }
    <div class="empty">
      <Icon name={icons.hard_hat}/>
      <h1>"You aren't in a crew yet"</h1>
      <p>
        "Ask an organizer to add you. Your wristband and route will show here as soon as they do."
      </p>
    </div>
  }
}

view OwnPass(pass: Pass, has_old_one: Bool) {
  live crew = pass.crew
  var chosen: Int? = none
  live shown = job_to_show(@crew, @chosen)

  <hgroup>
    <h1>"Your wristband"</h1>
    <p>
      "{@crew.details.name} works in {zone_names(pass.zones, @crew.details.jobs)}. Route updated "
      <RelativeTime at={@crew.planned_at} is_past={true}/>
      "."
    </p>
  </hgroup>
  <div class="pass">
    <div class="stack">
      if has_old_one { <OldBandNotice is_another_shown={not is_cut_off(@crew)}/> }
      <CrewPlan
        crew={@crew}
        shown={@shown}
        zones={pass.zones}
        gates={pass.gates}
        on.choose={@chosen = value}
      >
        <BandAdvice band={@crew.band} has_old_one={has_old_one}/>
      </CrewPlan>
      if @shown.plan is :cut_off(_) {
        <p class="muted">
          "The organizers can see this too. Your route will show here as soon as there is one."
        </p>
      }
    </div>
    <RouteMap crew={@crew} job={@shown} zones={pass.zones} gates={pass.gates}/>
  </div>
}
