// Closing and opening gates, and putting zones off limits. An organizer first sees a forecast of
// what that will do, and the change is refused if it would by then lose other jobs.
import calls { Seen }
import server/backend { Staff, Tx }
import ../share/crew_effects { Effect, Loss, losses_in, tells_of }
import ../share/grounds { Gate, GateId, Grounds, Zone, ZoneId }
import ./access
import ./activity
import ./rerouting { was_lost, would_suffer }
import ./state { State }

// Something that can be shut: a gate by closing it, or a zone by putting it off limits.
pub type Barrier = gate(GateId) | zone(ZoneId)

// What an organizer has to have seen to switch a barrier. With `switch_count`, a press that arrives
// late can't undo someone else's newer decision.
pub data Decision { barrier: Barrier, is_shut: Bool, switch_count: Int, losses: List<Loss> }

pub data Forecast { decision: Decision, effects: List<Effect> }

// This is none if the barrier has been deleted.
spec fn shut_in(db: State, barrier: Barrier) -> Bool? {
  match barrier {
    :gate(id) => db.gates.row(id)?.is_closed
    :zone(id) => db.zones.row(id)?.is_off_limits
  }
}

// What would happen if the barrier were switched, from open to shut or back.
export query forecast(staff: Staff, db: State, barrier: Barrier) -> Forecast? {
  // The list that's shown, and the one that `switch` checks, both have just the jobs that would
  // be left with no route, and say whether that cuts off their crews.
  claim if succeeds and result is some(sent) {
    switched(db.grounds(), barrier) is some(grounds) and every loss: Loss {
      tells_of(sent.effects, loss) == would_suffer(db.crew(loss.crew_id), loss, grounds)
        and sent.decision.losses.has(loss) == would_suffer(db.crew(loss.crew_id), loss, grounds)
    }
  }

  claim succeeds and (result is none) == (shut_in(db, barrier) is none)
  claim if succeeds and result is some(sent) {
    sent.decision.barrier == barrier and shut_in(db, barrier) == sent.decision.is_shut
  }

  before = access.grounds(db, staff)
  after = try switched(before, barrier)
  effects = rerouting.forecast(access.crews(db, staff), after)
  Forecast { decision: decision_on(before, barrier, losses_in(effects)), effects }
}

export mutation switch(
  staff: Staff,
  edit db: State,
  edit tx: Tx,
  seen: Seen<Decision>,
) -> List<Effect> {
  // Whatever others have done since the forecast, the jobs that it named are those now lost.
  claim if succeeds {
    every loss: Loss {
      seen.value.losses.has(loss) == was_lost(old db, db, loss)
        and tells_of(result, loss) == seen.value.losses.has(loss)
    }
  }

  // It goes the way that the organizer meant, and nothing else opens or shuts.
  claim if succeeds {
    shut_in(db, seen.value.barrier) == (not seen.value.is_shut) and every other: Barrier {
      other == seen.value.barrier or shut_in(db, other) == shut_in(old db, other)
    }
  }

  Decision { barrier, losses, .. } = seen.value
  before = access.grounds(db, staff)
  after = switched(before, barrier) else fail calls.not_found("That has been deleted.")
  seen.check_unchanged(
    decision_on(before, barrier, losses),
    message: "Another organizer has just switched this. Check how it stands now.",
  )

  match barrier {
    :gate(id) => db.gates.put(id, after.gate(id))
    :zone(id) => db.zones.put(id, after.zone(id))
  }

  effects = rerouting.replan_all(edit db, tx, staff, warned_of: losses)
  activity.record(edit db, edit tx, in_words(after, barrier), effects)
  effects
}

fn in_words(after: Grounds, barrier: Barrier) -> Text {
  match barrier {
    :gate(id) if after.gate(id).is_closed => "closed {after.gate(id).name}"
    :gate(id) => "opened {after.gate(id).name}"
    :zone(id) if after.zone(id).is_off_limits => "put {after.zone(id).name} off limits"
    :zone(id) => "allowed crews into {after.zone(id).name}"
  }
}

// This is none if the barrier has been deleted.
pub fn switched(grounds: Grounds, barrier: Barrier) -> Grounds? {
  var after = copy grounds
  match barrier {
    :gate(id) => {
      edit gate = try after.gates.get(id)
      gate.is_closed = not gate.is_closed
      gate.switch_count += 1
    }
    :zone(id) => {
      edit zone = try after.zones.get(id)
      zone.is_off_limits = not zone.is_off_limits
      zone.switch_count += 1
    }
  }

  after
}

fn decision_on(grounds: Grounds, barrier: Barrier, losses: [Loss]) -> Decision {
  (is_shut, switch_count) = match barrier {
    :gate(id) => (grounds.gate(id).is_closed, grounds.gate(id).switch_count)
    :zone(id) => (grounds.zone(id).is_off_limits, grounds.zone(id).switch_count)
  }

  Decision { barrier, is_shut, switch_count, losses }
}
