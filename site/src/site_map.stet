// The organizers' map of the whole site, on which they choose a gate or a zone.
import extra/zoomable { Zoomable }
import ../../share/map_size { map_height, map_width }
import ../../src/festival { Overview, ShownCrew, ShownZone }
import ./map { end_tag, GateMark, Paths, route_of, uses_gate, ZoneBox }
import ./map_geometry { curve_of }
import ./parts { Heat }

pub type Choice = nothing | gate(Int) | zone(Int) | crew(Text)

pub view SiteMap(overview: Overview, choice: Choice, on.choose: Choice) {
  live traced = overview.crews.first_where(crew => choice == :crew(crew.id))

  <Zoomable label="Map of the site" most={4.0}>
    <svg class="grounds with-buttons" viewBox="0 0 {map_width} {map_height}">
      <Paths
        zones={overview.zones}
        gates={overview.gates}
        route={if @traced is some(crew) { route_of(crew) } else { none }}
      />
      for gate in overview.gates {
        curve = curve_of(gate, overview.zones, overview.gates) else continue
        <GateMark
          gate={gate}
          curve={curve}
          class.faded={
            @traced is some(crew) and not gate.is_closed and not uses_gate(crew, gate.id)
          }
          role="button"
          tabindex="0"
          aria-label="Gate {gate.name}"
          aria-pressed={choice == :gate(gate.id)}
          on.click={on.choose(:gate(gate.id))}
          on.keydown.enter={on.choose(:gate(gate.id))}
          on.keydown.space.prevent={on.choose(:gate(gate.id))}
        />
      }
      for zone in overview.zones {
        <ZoneBox
          zone={zone}
          tag={tag_for(zone, overview, @traced)}
          is_alarm={@traced is none}
          class.faded={@traced is some(crew) and not concerns(zone, crew)}
          role="button"
          tabindex="0"
          aria-label="Zone {zone.name}"
          aria-pressed={choice == :zone(zone.id)}
          on.click={on.choose(:zone(zone.id))}
          on.keydown.enter={on.choose(:zone(zone.id))}
          on.keydown.space.prevent={on.choose(:zone(zone.id))}
        />
      }
    </svg>
  </Zoomable>
  <Legend has_route={@traced?.score is not none}/>
}

fn concerns(zone: ShownZone, crew: ShownCrew) -> Bool {
  crew.wristband.has(zone.id) or zone.id == crew.details.start or zone.id == crew.details.jobs[0]
}

// With a crew chosen, tags mark the ends of its route. Otherwise they mark jobs that can't be
// reached.
fn tag_for(zone: ShownZone, overview: Overview, traced: ShownCrew?) -> Text {
  if traced is some(crew) {
    if crew.details.barred.has(zone.id) { return "Kept out" }
    return end_tag(zone.id == crew.details.start, zone.id == crew.details.jobs[0])
  }

  stranded = overview.crews.count(
    crew => crew.details.jobs[0] == zone.id and crew.jobs[0].plan is :cut_off(_)
  )
  if stranded == 0 { "" } else { "{stranded.with_noun("crew", "crews")} cut off" }
}

view Legend(has_route: Bool) {
  <ul class="legend" aria-label="Key to the map">
    for heat in Heat.all {
      <li><i class="swatch heat-{heat.name}"></i>"{heat.label} {heat.scores}"</li>
    }
    if has_route {
      <li><i class="line way-in"></i>"Way in"</li>
      <li><i class="line way-out"></i>"Way out"</li>
    }
  </ul>
}
