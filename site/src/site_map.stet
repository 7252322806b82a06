// The organizers' map of the whole site, on which they choose a gate or a zone.
import extra/zoomable { Zoomable }
import ../../share/jobs { use_gate }
import ../../share/map_size { map_height, map_width }
import ../../src/festival { Overview, ShownCrew, ShownZone }
import ./gate_markers { markers_of }
import ./job_parts { is_cut_off, job_to_show, route_of, unreachable_jobs }
import ./map { end_tag, GateLabel, GateMark, Paths, ZoneBox }
import ./parts { Heat }

pub type Choice = nothing | gate(Int) | zone(Int) | crew(Text)

// With a crew chosen, `job` says which of its routes to draw.
pub view SiteMap(overview: Overview, choice: Choice, job: Int?, on.choose: Choice) {
  live traced = overview.crews.first_where(crew => choice == :crew(crew.id))
  live markers = markers_of(overview.gates, overview.zones)
  live route = if @traced is some(crew) { route_of(job_to_show(crew, job)) } else { none }

  <Zoomable label="Map of the site" most={4.0}>
    <svg class="grounds with-buttons" viewBox="0 0 {map_width} {map_height}">
      <Paths zones={overview.zones} gates={overview.gates} route={@route}/>
      for zone in overview.zones {
        <ZoneBox
          zone={zone}
          tag={tag_for(zone, overview, @traced)}
          is_alarm={@traced is none or (@traced is some(crew) and is_lost_job(zone, crew))}
          class.faded={@traced is some(crew) and not concerns(zone, crew)}
          role="button"
          tabindex="0"
          aria-label="Zone {zone.name}"
          aria-pressed={choice == :zone(zone.id)}
          on.click={on.choose(:zone(zone.id))}
          on.keydown.enter={on.choose(:zone(zone.id))}
          on.keydown.space.prevent={on.choose(:zone(zone.id))}
        />
      }
      for marker in @markers {
        gate = marker.gate
        <GateMark
          marker={marker}
          class.faded={
            @traced is some(crew) and not gate.is_closed and not use_gate(crew.jobs, gate.id)
          }
          role="button"
          tabindex="0"
          aria-label="Gate {gate.name}"
          aria-pressed={choice == :gate(gate.id)}
          on.click={on.choose(:gate(gate.id))}
          on.keydown.enter={on.choose(:gate(gate.id))}
          on.keydown.space.prevent={on.choose(:gate(gate.id))}
        />
      }
      if @markers.first_where(it => choice == :gate(it.id)) is some(chosen) {
        <GateLabel marker={chosen}/>
      }
    </svg>
  </Zoomable>
  <Legend has_route={@route is not none}/>
}

fn concerns(zone: ShownZone, crew: ShownCrew) -> Bool {
  crew.wristband.has(zone.id) or zone.id == crew.details.start or crew.details.jobs.has(zone.id)
}

// This tells a crew's unreachable jobs from its others, so it's false if it has only one.
fn is_lost_job(zone: ShownZone, crew: ShownCrew) -> Bool {
  crew.jobs.size > 1 and unreachable_jobs(crew).any(job => job.work == zone.id)
}

// With a crew chosen, tags mark the ends of its routes. Otherwise they mark jobs that can't be
// reached.
fn tag_for(zone: ShownZone, overview: Overview, traced: ShownCrew?) -> Text {
  if traced is some(crew) {
    if crew.details.barred.has(zone.id) { return "Kept out" }
    if is_lost_job(zone, crew) { return "Unreachable" }
    return end_tag(zone.id == crew.details.start, crew.details.jobs.has(zone.id))
  }

  stranded = overview.crews.filter(crew => unreachable_jobs(crew).any(job => job.work == zone.id))
  if stranded.is_empty() { return "" }
  if stranded.all(is_cut_off) { return "{stranded.size.with_noun("crew", "crews")} cut off" }
  "{stranded.size.with_noun("job", "jobs")} unreachable"
}

view Legend(has_route: Bool) {
  <ul class="legend" aria-label="Key to the map">
    for heat in Heat.all {
      <li><i class="swatch heat-{heat.name}"></i>"{heat.label} {heat.scores}"</li>
    }
    if has_route {
      <li><i class="line way-in"></i>"Way in"</li>
      <li><i class="line way-out"></i>"Way out"</li>
    }
  </ul>
}
