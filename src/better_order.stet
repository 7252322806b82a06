// Jobs are planned in their order, so another order may score lower. Organizers are offered the
// lowest, and only they can take it.
import calls { Seen }
import server/backend { Staff, Tx }
import ../share/grounds { Grounds, ZoneId }
import ../share/jobs { is_needed, PlannedJob, score_of, total_score }
import ./access
import ./activity
import ./crew { Crew, CrewId }
import ./rerouting
import ./state { State }

// `jobs` has their zones in the better order, as `CrewDetails.jobs` would. The zones that are
// gained and lost are counted from today's routes, whatever the crew wears.
pub data Offer { jobs: List<ZoneId>, score: Int, gains: List<ZoneId>, loses: List<ZoneId> }

// Whether it says just what going from one crew to the other does, and that lowers the score.
spec fn Offer.describes(self, before: Crew, after: Crew, grounds: Grounds) -> Bool {
  @jobs == after.jobs.map(job => job.work)
    and @score == total_score(after.jobs, grounds)
    and @score < total_score(before.jobs, grounds)
    and every zone: ZoneId {
      @gains.has(zone) == (is_needed(after.jobs, zone) and not is_needed(before.jobs, zone))
        and @loses.has(zone) == (is_needed(before.jobs, zone) and not is_needed(after.jobs, zone))
    }
}

// This is none if no order scores lower, or the crew has been deleted.
export query offer(staff: Staff, db: State, crew_id: CrewId) -> Offer? {
  if not db.crews.has(crew_id) { return none }
  crew = access.crew(db, staff, crew_id)
  (offered, _) = try improved(crew, access.grounds(db, staff), crew.planned_at)
  offered
}

export mutation accept(
  staff: Staff,
  edit db: State,
  edit tx: Tx,
  crew_id: CrewId,
  seen: Seen<Offer>,
) {
  // The crew gets just the order, the score and the zones that the organizer saw.
  claim if succeeds {
    (old db).crew(crew_id) is some(before)
      and db.crew(crew_id) is some(after)
      and seen.value.describes(before, after, (old db).grounds())
  }

  claim if succeeds and (old db).is_valid() { db.is_valid() }

  (crew, grounds) = (access.crew(db, staff, crew_id), access.grounds(db, staff))
  changed = "That offer has changed or gone since you looked. Check how the crew stands now."
  (offered, reordered) = improved(crew, grounds, tx.now) else fail calls.invalid(changed)
  seen.check_unchanged(offered, message: changed)
  prove db.is_best(reordered)
  db.put_crew(crew_id, reordered)

  order = offered.jobs.map(id => Text(grounds.zone(id).name)).join(", ")
  effects = [rerouting.effect_on(crew_id, crew, reordered, grounds)].filter_map(effect => effect)
  activity.record(edit db, edit tx, "took the better order for {crew.name}: {order}", effects)
}

// The offer, and the crew as it would be after taking it.
fn improved(crew: Crew, grounds: Grounds, now: Moment) -> (Offer, Crew)? {
  claim if result is some((offered, after)) {
    offered.describes(crew, after, grounds)
      and after.has_best_plans(grounds)
      and after.start == crew.start
      and every job in after.jobs { crew.works_in(job.work) }
  }

  today = score_of(crew.jobs, grounds)
  var best = Order { job_zones: crew.job_zones(), score: today }
  try_orders(crew, [], crew.jobs, grounds, edit best)
  if best.score == today { return none }

  after = crew.with_jobs(best.job_zones, grounds, now)
  score = score_of(after.jobs, grounds)
  if score >= today or not after.jobs.all(job => crew.works_in(job.work)) {
    panic("the search plans the crew's own jobs, as `with_jobs` does")
  }

  (had, has) = (crew.wristband(), after.wristband())
  gains = has.filter(id => not had.has(id))
  (Offer { jobs: after.job_zones(), score, gains, loses: had.filter(id => not has.has(id)) }, after)
}

data Order { job_zones: List<ZoneId>, score: Int }

// Tries each order of the jobs that are `left`, after those that are `planned`. They come in the
// order in which they win a tie, so only a lower score replaces the best. No job lowers a score, so
// a dear beginning goes no further.
fn try_orders(
  crew: Crew,
  planned: [PlannedJob],
  left: [PlannedJob],
  grounds: Grounds,
  edit best: Order,
) {
  score = score_of(planned, grounds)
  if score >= best.score { return }
  if left.is_empty() {
    best = Order { job_zones: planned.map(job => job.work), score }
  }

  for i, job in left {
    next = crew.plan_job(job.work, job.plan, planned, grounds)

    // allow(may-not-terminate): each call has one job fewer left, and a crew has up to five.
    try_orders(crew, planned + [next], left[..i] + left[i + 1..], grounds, edit best)
  }
}
