// What a change does to each crew, as it's forecast, shown and recorded.
import ./grounds { ZoneId }

// The names of the zones that a new wristband adds and drops.
pub data BandChange { gains: List<Text> = [], loses: List<Text> = [] }

// These are about a whole crew. One that loses a job is `cut_off` if that leaves it none, and
// otherwise only partly, though that job's own `Plan` is `cut_off` either way. The record of
// activity saves these names.
pub type EffectKind = cut_off | reconnected | rerouted | partly_cut_off

// The record of activity keeps the name, since it may outlast the zone.
pub data NamedJob { work: ZoneId, name: Text }

// A crew can be rerouted with no `change` to its wristband, if only its gates differ. An effect
// that was recorded while each crew had one job doesn't name it.
pub data Effect {
  key crew_id: Text,
  crew: Text,
  kind: EffectKind,
  change: BandChange = BandChange {},
  job_count: Int = 1,
  lost: List<NamedJob> = [],
  regained: List<NamedJob> = [],
  rerouted: List<NamedJob> = [],
}

// A job that a change makes unreachable, and whether its crew is then left with none.
pub data Loss { crew_id: Text, work: ZoneId, cuts_crew_off: Bool }

pub Loss is Ordered

pub spec fn tells_of(effects: [Effect], loss: Loss) -> Bool {
  any effect in effects { effect.tells_of(loss) }
}

pub spec fn Effect.tells_of(self, loss: Loss) -> Bool {
  @crew_id == loss.crew_id
    and (@kind is :cut_off) == loss.cuts_crew_off
    and any job in @lost { job.work == loss.work }
}

// A change is refused unless the losses that the page sends are those that the server finds, so
// both use this. They're sorted, so that putting a crew's jobs in another order doesn't make them
// other losses.
pub fn losses_in(effects: [Effect]) -> List<Loss> {
  claim every loss: Loss { result.has(loss) == tells_of(effects, loss) }

  var losses = List<Loss>()
  for effect in effects {
    for job in effect.lost {
      losses.push(Loss {
        crew_id: effect.crew_id,
        work: job.work,
        cuts_crew_off: effect.kind is :cut_off,
      })
    }
  }

  losses.sorted()
}
