// How crews that an earlier release saved are read.
part of crew

pub Crew is store.Row {
  version = 2

  fn upgrade(take old: CrewV1) -> Crew {
    Crew {
      name: old.name,
      start: old.job.start,
      barred: old.job.barred,
      jobs: [PlannedJob { work: old.job.work, plan: old.plan }],
      planned_at: old.planned_at,
      handed_out: old.handed_out,
      cut_off_count: old.cut_off_count,
    }
  }
}

// A crew as it was saved while each had one job.
data CrewV1 {
  name: Name,
  job: Job,
  plan: Plan,
  planned_at: Moment,
  handed_out: List<Printed>? = none,
  cut_off_count: Int = 0,
}

pub CrewV1 is store.Row
