// The map's panels about crews: all of them, or the one whose route is drawn.
import icons { Icon }
import ../../src/advice
import ../../src/festival { Overview, ShownCrew, ShownZone }
import ./job_parts {
  is_cut_off, is_partly_cut_off, job_to_show, JobTabs, unreachable_jobs, problems_of,
}
import ./parts { PanelHeader, zone_name, zone_names, ZoneBadges }

pub view SummaryPanel(overview: Overview) {
  live crews = overview.crews.sorted_by(
    crew => (not is_cut_off(crew), not is_partly_cut_off(crew), crew.details.name.lower_ascii())
  )
  live cut_off = overview.crews.count(is_cut_off)
  live partly_cut_off = overview.crews.count(is_partly_cut_off)
  live closed = overview.gates.count(gate => gate.is_closed)

  <dl class="stats">
    <div><dt>"Crews routed"</dt><dd>"{overview.crews.size - @cut_off}"</dd></div>
    <div><dt>"Cut off"</dt><dd class.danger={@cut_off > 0}>"{@cut_off}"</dd></div>
    <div><dt>"Gates closed"</dt><dd>"{@closed}"</dd></div>
  </dl>
  if @partly_cut_off > 0 {
    <p class="alert danger">
      "{@partly_cut_off.with_noun("crew is", "crews are")} partly cut off."
    </p>
  }
  <p class="muted">"Choose a gate to see what closing it would do, or a crew to see its route."</p>
  if @crews.is_empty() {
    <a class="button" href="/crews">"Add the first crew"</a>
  } else {
    <CrewLinks crews={@crews} overview={overview}/>
  }
}

view CrewLinks(crews: [ShownCrew], overview: Overview) {
  <ul class="crew-links">
    for crew in crews {
      <li>
        <a href="/map?crew={crew.id}" aria-label="Route of {crew.details.name}">
          <span>
            <b>{crew.details.name}</b>
            <small>{zone_names(overview.zones, crew.details.jobs)}</small>
          </span>
          if crew.score is some(score) {
            <span class="row">
              if is_partly_cut_off(crew) { <span class="badge danger">"Partly cut off"</span> }
              if crew.band is :out_of_date(_) { <span class="badge warning">"To swap"</span> }
              <span class="badge">"Score {score}"</span>
            </span>
          } else {
            <span class="badge danger">"Cut off"</span>
          }
        </a>
      </li>
    }
  </ul>
}

// `job` is the one whose route is drawn, if one has been chosen.
pub view CrewPanel(crew: ShownCrew, edit job: Int?, overview: Overview, on.close) {
  live start = zone_name(overview.zones, crew.details.start)
  live shown = job_to_show(crew, @job)
  live problems = problems_of(crew, overview.zones)

  <PanelHeader title={crew.details.name} on.close={on.close()}>
    "From {@start} to {zone_names(overview.zones, crew.details.jobs)}, and back"
  </PanelHeader>
  if not @problems.is_empty() {
    <p class="alert danger">
      if is_cut_off(crew) { "Cut off. " } else { "Partly cut off. " }
      {@problems.join(" ")}
    </p>
    <Remedies crew={crew} zones={overview.zones}/>
  }
  if crew.score is some(score) {
    <h3>"{crew.wristband.size.with_noun("zone", "zones")} on its wristband, scoring {score}"</h3>
    <ZoneBadges ids={crew.wristband} zones={overview.zones}/>
  }
  if crew.jobs.size > 1 and not is_cut_off(crew) {
    <JobTabs crew={crew} shown={@shown} zones={overview.zones} on.choose={@job = value}>
      <p class="muted">
        if @shown.plan is :routed(_) {
          "The map shows this job's route."
        } else {
          "This job has no route to show."
        }
      </p>
    </JobTabs>
  }
  <a class="button" href="/crews/{crew.id}">
    "Directions and people"<Icon name={icons.arrow_right}/>
  </a>
}

// What would reconnect each of the crew's jobs that's unreachable.
pub view Remedies(crew: ShownCrew, zones: [ShownZone]) {
  for job in unreachable_jobs(crew) {
    if crew.jobs.size > 1 { <h3>"To reach {zone_name(zones, job.work)}"</h3> }
    <JobRemedies crew_id={crew.id} work={job.work}/>
  }
}

view JobRemedies(crew_id: Text, work: Int) {
  live answer = Server.advice.remedies(crew_id, work)

  remedies = @answer else return
  bars = remedies.filter(remedy => remedy.opening is :bar(_)).map(remedy => remedy.name)

  if remedies.is_empty() {
    <p class="muted">"Opening just one gate or zone wouldn't be enough."</p>
  }
  if not bars.is_empty() {
    <p>"Letting this crew into {bars.join(" or ")} would give it a route."</p>
  }
  if remedies.any(remedy => remedy.opening is :barrier(_)) {
    <p>"Opening any one of these would give it a route:"</p>
    <div class="row remedies">
      for remedy in remedies key remedy.opening {
        :barrier(barrier) = remedy.opening else continue
        match barrier {
          :gate(id) => <a class="button" href="/map?gate={id}">
            <Icon name={icons.door_open}/>{remedy.name}
          </a>
          :zone(id) => <a class="button" href="/map?zone={id}">
            <Icon name={icons.land_plot}/>{remedy.name}
          </a>
        }
      }
    </div>
  }
}
