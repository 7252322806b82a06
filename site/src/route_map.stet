// A map of the route to one job, and of nothing else.
import extra/zoomable { Zoomable }
import ../../share/jobs { PlannedJob }
import ../../src/festival { ShownCrew, ShownGate, ShownZone }
import ./gate_markers { markers_of }
import ./job_parts { route_of, steps_of }
import ./map { end_tag, GateMark, Paths, ZoneBox }
import ./map_geometry { frame_around }

pub view RouteMap(crew: ShownCrew, job: PlannedJob, zones: [ShownZone], gates: [ShownGate]) {
  live steps = steps_of(job)
  live own_zones = zones.filter(zone => @steps.any(step => step.to == zone.id))
  live own_gates = gates.filter(gate => @steps.any(step => step.gate == gate.id))

  if not @own_gates.is_empty() {
    <Zoomable label="Map of the route" most={4.0}>
      <svg
        class="grounds with-buttons route-map"
        viewBox={frame_around(@own_zones)}
        aria-hidden="true"
      >
        <Paths zones={@own_zones} gates={@own_gates} route={route_of(job)}/>
        for zone in @own_zones {
          <ZoneBox zone={zone} tag={end_tag(zone.id == crew.details.start, zone.id == job.work)}/>
        }
        for marker in markers_of(@own_gates, @own_zones) { <GateMark marker={marker}/> }
      </svg>
    </Zoomable>
  }
}
