// A crew's wristband and its directions. Organizers see the same ones that the crew does.
import icons { Icon }
import ../../share/jobs { PlannedJob }
import ../../share/route { Step }
import ../../src/festival { ShownCrew, ShownGate, ShownZone }
import ./job_parts { is_cut_off, JobTabs, UnreachableJobs, why_unreachable }
import ./parts { zone_name, ZoneBadges }

pub view Wristband(crew: ShownCrew, zones: [ShownZone]) {
  <div class="wristband light" role="group" aria-label="Wristband of {crew.details.name}">
    <div class="clasp"><Icon name={icons.tent}/></div>
    <div class="fabric">
      <strong>{crew.details.name}</strong>
      <ZoneBadges ids={crew.wristband} zones={zones}/>
    </div>
  </div>
}

// The wristband and both ways of the job that's shown, and why any job has none. `children` go
// under the wristband, and are left out if the crew has none to collect or hand in.
pub view CrewPlan(
  crew: ShownCrew,
  shown: PlannedJob,
  zones: [ShownZone],
  gates: [ShownGate],
  on.choose: Int,
  children: view(),
) {
  <UnreachableJobs crew={crew} zones={zones}/>
  if is_cut_off(crew) {
    if crew.band is :to_take_back { children() }
  } else {
    <Wristband crew={crew} zones={zones}/>
    children()
    <JobTabs crew={crew} shown={shown} zones={zones} on.choose={on.choose(value)}>
      <Directions crew={crew} job={shown} zones={zones} gates={gates}/>
    </JobTabs>
  }
}

view Directions(crew: ShownCrew, job: PlannedJob, zones: [ShownZone], gates: [ShownGate]) {
  match job.plan {
    :cut_off(_) => <p class="muted">{why_unreachable(job, crew, zones)}</p>
    :routed(route) if route.way_in.is_empty() => <p class="muted">
      "The job is where the crew starts, so there are no gates to go through."
    </p>
    :routed(route) => <div class="ways">
      <Way title="Way in" kind="way-in" steps={route.way_in} zones={zones} gates={gates}/>
      <Way title="Way out" kind="way-out" steps={route.way_out} zones={zones} gates={gates}/>
    </div>
  }
}

view Way(title: Str, kind: HtmlName, steps: [Step], zones: [ShownZone], gates: [ShownGate]) {
  first = steps.first() else return

  <div class="card way {kind}">
    <h2>{title}</h2>
    <ol>
      <li><b>{zone_name(zones, first.from)}</b></li>
      for i, step in steps key i {
        gate = gates.first_where(it => it.id == step.gate) else continue
        <li>
          <small>
            "Through {gate.name}"
            if gate.is_one_way { " (one-way)" }
          </small>
          <b>{zone_name(zones, step.to)}</b>
        </li>
      }
    </ol>
  </div>
}
