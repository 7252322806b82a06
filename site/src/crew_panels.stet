// The map's panels about crews: all of them, or the one whose route is drawn.
import icons { Icon }
import ../../src/advice
import ../../src/festival { Overview, ShownCrew }
import ./parts { PanelHeader, zone_name, ZoneBadges }
import ./wristband { why_cut_off }

pub view SummaryPanel(overview: Overview) {
  live crews =
    overview.crews.sorted_by(crew => (crew.score is not none, crew.details.name.lower_ascii()))
  live cut_off = overview.crews.count(crew => crew.jobs[0].plan is :cut_off(_))
  live closed = overview.gates.count(gate => gate.is_closed)

  <dl class="stats">
    <div><dt>"Crews routed"</dt><dd>"{overview.crews.size - @cut_off}"</dd></div>
    <div><dt>"Cut off"</dt><dd class.danger={@cut_off > 0}>"{@cut_off}"</dd></div>
    <div><dt>"Gates closed"</dt><dd>"{@closed}"</dd></div>
  </dl>
  <p class="muted">"Choose a gate to see what closing it would do, or a crew to see its route."</p>
  if @crews.is_empty() {
    <a class="button" href="/crews">"Add the first crew"</a>
  } else {
    <CrewLinks crews={@crews} overview={overview}/>
  }
}

view CrewLinks(crews: [ShownCrew], overview: Overview) {
  <ul class="crew-links">
    for crew in crews {
      <li>
        <a href="/map?crew={crew.id}" aria-label="Route of {crew.details.name}">
          <span>
            <b>{crew.details.name}</b>
            <small>{zone_name(overview.zones, crew.details.jobs[0])}</small>
          </span>
          if crew.score is some(score) {
            <span class="row">
              if crew.band is :out_of_date(_) { <span class="badge warning">"To swap"</span> }
              <span class="badge">"Score {score}"</span>
            </span>
          } else {
            <span class="badge danger">"Cut off"</span>
          }
        </a>
      </li>
    }
  </ul>
}

pub view CrewPanel(crew: ShownCrew, overview: Overview, on.close) {
  live start = zone_name(overview.zones, crew.details.start)
  live work = zone_name(overview.zones, crew.details.jobs[0])

  <PanelHeader title={crew.details.name} on.close={on.close()}>
    "From {@start} to {@work}, and back"
  </PanelHeader>
  if crew.jobs[0].plan is :cut_off(obstacle) {
    <p class="alert danger">"Cut off. {why_cut_off(obstacle, crew, overview.zones)}"</p>
    <Remedies crew_id={crew.id} work={crew.jobs[0].work}/>
  } else if crew.score is some(score) {
    <h3>"{crew.wristband.size.with_noun("zone", "zones")} on its wristband, scoring {score}"</h3>
    <ZoneBadges ids={crew.wristband} zones={overview.zones}/>
  }
  <a class="button" href="/crews/{crew.id}">
    "Directions and people"<Icon name={icons.arrow_right}/>
  </a>
}

pub view Remedies(crew_id: Text, work: Int) {
  live answer = Server.advice.remedies(crew_id, work)

  remedies = @answer else return
  bars = remedies.filter(remedy => remedy.opening is :bar(_)).map(remedy => remedy.name)

  if remedies.is_empty() {
    <p class="muted">"Opening just one gate or zone wouldn't be enough."</p>
  }
  if not bars.is_empty() {
    <p>"Letting this crew into {bars.join(" or ")} would give it a route."</p>
  }
  if remedies.any(remedy => remedy.opening is :barrier(_)) {
    <p>"Opening any one of these would give it a route:"</p>
    <div class="row remedies">
      for remedy in remedies key remedy.opening {
        :barrier(barrier) = remedy.opening else continue
        match barrier {
          :gate(id) => <a class="button" href="/map?gate={id}">
            <Icon name={icons.door_open}/>{remedy.name}
          </a>
          :zone(id) => <a class="button" href="/map?zone={id}">
            <Icon name={icons.land_plot}/>{remedy.name}
          </a>
        }
      }
    </div>
  }
}
