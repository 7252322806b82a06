// A crew's jobs: choosing one of them, and saying which can't be reached.
import icons { Icon }
import widgets/tabs
import ../../share/jobs { are_all_unreachable, PlannedJob }
import ../../share/route { Route, Step }
import ../../src/festival { ShownCrew, ShownZone }
import ./parts { zone_name }

pub fn unreachable_jobs(crew: ShownCrew) -> List<PlannedJob> {
  crew.jobs.filter(job => job.plan is :cut_off(_))
}

pub fn is_cut_off(crew: ShownCrew) -> Bool { are_all_unreachable(crew.jobs) }

pub fn is_partly_cut_off(crew: ShownCrew) -> Bool {
  not is_cut_off(crew) and not unreachable_jobs(crew).is_empty()
}

pub fn route_of(job: PlannedJob) -> Route? {
  if job.plan is :routed(route) { route } else { none }
}

pub fn steps_of(job: PlannedJob) -> List<Step> {
  if job.plan is :routed(route) { route.way_in + route.way_out } else { [] }
}

// Until one is chosen, or if it has been removed, this is the first job that has a route.
pub fn job_to_show(crew: ShownCrew, chosen: Int?) -> PlannedJob {
  if crew.jobs.first_where(job => chosen == job.work) is some(job) { return job }
  crew.jobs.first_where(job => job.plan is :routed(_)) else crew.jobs[0]
}

// This is empty for a job that has a route.
pub fn why_unreachable(job: PlannedJob, crew: ShownCrew, zones: [ShownZone]) -> Text {
  :cut_off(obstacle) = job.plan else return ""
  (start, work) = (zone_name(zones, crew.details.start), zone_name(zones, job.work))
  match obstacle {
    :start_off_limits => "{start}, where the crew starts, is off limits."
    :work_off_limits => "{work}, where the crew works, is off limits."
    :no_way_in => "There's no way in from {start} to {work}."
    :no_way_out => "There's a way in to {work}, but no way back to {start}."
  }
}

// A start that's off limits is the reason for every job, and is only given once.
pub fn problems_of(crew: ShownCrew, zones: [ShownZone]) -> List<Text> {
  var reasons = List<Text>()
  for job in unreachable_jobs(crew) {
    reason = why_unreachable(job, crew, zones)
    if not reasons.has(reason) { reasons.push(reason) }
  }

  reasons
}

// Every job that can't be reached, whichever one is chosen.
pub view UnreachableJobs(crew: ShownCrew, zones: [ShownZone]) {
  live stuck = unreachable_jobs(crew)

  if @stuck.is_empty() { return }
  <div class="unreachable" role="alert">
    <Icon name={icons.route_off}/>
    <div>
      <h2>
        if crew.jobs.size == 1 {
          "This job is unreachable"
        } else if is_cut_off(crew) {
          "Cut off"
        } else {
          "Partly cut off"
        }
      </h2>
      for job in @stuck {
        <p>
          if crew.jobs.size > 1 { <b>"{zone_name(zones, job.work)} is unreachable. "</b> }
          {why_unreachable(job, crew, zones)}
        </p>
      }
    </div>
  </div>
}

// `children` show the chosen job. A crew with one job has nothing to choose.
pub view JobTabs(
  crew: ShownCrew,
  shown: PlannedJob,
  zones: [ShownZone],
  on.choose: Int,
  children: view(),
) {
  if crew.jobs.size == 1 {
    children()
  } else {
    <tabs.Tabs
      id="jobs"
      class="job-tabs"
      aria-label="Jobs"
      items={crew.details.jobs}
      selected={shown.work}
      on.select={on.choose(value)}
    >
      view label(work) {
        {zone_name(zones, work)}
        if unreachable_jobs(crew).any(job => job.work == work) {
          " " <span class="badge danger">"Unreachable"</span>
        }
      }
    </tabs.Tabs>
    <tabs.Panel id="jobs">children()</tabs.Panel>
  }
}
