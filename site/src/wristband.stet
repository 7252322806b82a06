// A crew's wristband and its directions. Organizers see the same ones that the crew does.
import icons { Icon }
import ../../src/festival { ShownCrew, ShownGate, ShownZone }
import ../../src/planner { Obstacle }
import ../../src/route { Step }
import ./parts { zone_name, ZoneBadges }

pub view Wristband(crew: ShownCrew, zones: [ShownZone]) {
  <div class="wristband light" role="group" aria-label="Wristband of {crew.details.name}">
    <div class="clasp"><Icon name={icons.tent}/></div>
    <div class="fabric">
      <strong>{crew.details.name}</strong>
      <ZoneBadges ids={crew.wristband} zones={zones}/>
    </div>
  </div>
}

pub fn why_cut_off(obstacle: Obstacle, crew: ShownCrew, zones: [ShownZone]) -> Text {
  (start, work) = (zone_name(zones, crew.details.start), zone_name(zones, crew.details.jobs[0]))
  match obstacle {
    :start_off_limits => "{start}, where the crew starts, is off limits."
    :work_off_limits => "{work}, where the crew works, is off limits."
    :no_way_in => "There's no way in from {start} to {work}."
    :no_way_out => "There's a way in to {work}, but no way back to {start}."
  }
}

// The wristband and both ways, or else why there are none. `children` go under the wristband,
// and are left out if the crew has none to collect or hand in.
pub view CrewPlan(crew: ShownCrew, zones: [ShownZone], gates: [ShownGate], children: view()) {
  match crew.jobs[0].plan {
    :cut_off(obstacle) => {
      <div class="unreachable" role="alert">
        <Icon name={icons.route_off}/>
        <div>
          <h2>"This job is unreachable"</h2>
          <p>{why_cut_off(obstacle, crew, zones)}</p>
        </div>
      </div>
      if crew.band is :to_take_back { children() }
    }
    :routed(route) => {
      <Wristband crew={crew} zones={zones}/>
      children()
      if route.way_in.is_empty() {
        <p class="muted">
          "The job is where the crew starts, so there are no gates to go through."
        </p>
      } else {
        <div class="ways">
          <Way title="Way in" kind="way-in" steps={route.way_in} zones={zones} gates={gates}/>
          <Way title="Way out" kind="way-out" steps={route.way_out} zones={zones} gates={gates}/>
        </div>
      }
    }
  }
}

view Way(title: Str, kind: HtmlName, steps: [Step], zones: [ShownZone], gates: [ShownGate]) {
  first = steps.first() else return

  <div class="card way {kind}">
    <h2>{title}</h2>
    <ol>
      <li><b>{zone_name(zones, first.from)}</b></li>
      for i, step in steps key i {
        gate = gates.first_where(it => it.id == step.gate) else continue
        <li>
          <small>
            "Through {gate.name}"
            if gate.is_one_way { " (one-way)" }
          </small>
          <b>{zone_name(zones, step.to)}</b>
        </li>
      }
    </ol>
  </div>
}
